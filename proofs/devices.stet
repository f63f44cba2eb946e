part of devices

// No device has a dot or a space in its name, so only one start of a name could be a device.
proof fn only_the_stem_counts(name: [u8], size: Int) {
  require size == name.cut('.').0.trim_end_chars(" ").size
  claim names_a_device(name) == is_device(name[..size].lower_ascii())

  prove is_ignored(name[size..])
}

proof fn case_is_ignored(word: [u8], upper: [u8]) {
  require upper.size == word.size, every i in 0..word.size { upper[i] == word[i].upper_ascii() }
  claim word.lower_ascii() == upper.lower_ascii()
}
