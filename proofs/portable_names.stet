part of portable_names

proof fn raw_bytes_begin_alike(name: [u8]) {
  require is_utf8(name)
  claim if holds_raw_byte(name) { name.has(0xf4) }
  decreases name.size

  if name.size > 0 { raw_bytes_begin_alike(name[utf8_width(name[0])..]) }
}

proof fn swap_adds_no_raw_byte(name: [u8], style: Style) {
  require is_utf8(name), not holds_raw_byte(name)
  claim not holds_raw_byte(carried(name, style))

  // Each character is swapped by itself, and none becomes a raw byte.
  stand_ins.swap_is_one_for_one(name, style)
}

// A name that can be carried over can be carried back.
pub proof fn swap_keeps_name_portable(name: [u8], style: Style) {
  require is_utf8(name), is_portable(name, style)
  claim is_portable(carried(name, style), style.other())

  answer = carried(name, style)
  swap_adds_no_raw_byte(name, style)
  stand_ins.swap_keeps_other_bytes(name, style)
  stand_ins.swap_keeps_end(name, style)
  stand_ins.swap_keeps_start(name, style)
  if answer != name {
    device_comes_before_swap(answer, name, stand_ins.first_swap(name, style))
  }
}

// A device's name can only have a swapped character in its extension, which makes no difference.
proof fn device_comes_before_swap(name: [u8], other: [u8], at: Int) {
  require 0 <= at < name.size, at < other.size, name[..at] == other[..at]
  require stand_ins.may_begin_swap(name[at])
  claim if names_a_device(name) { names_a_device(other) }
}
