// Recognizes the names of Windows' devices, which are both unsafe and unportable.
part proofs/devices

import ./meaning { is_device, is_ignored, names_a_device }

// Windows finds these devices in every folder. Before Windows 11, an extension makes no difference.
pub fn is_device_name(name: Str) -> Bool {
  claim result == names_a_device(name)

  stem = name.cut('.').0.trim_end_chars(" ").upper_ascii()
  proof only_the_stem_counts(name, stem.size)
  proof case_is_ignored(name[..stem.size], stem)
  if stem is "CON" | "PRN" | "AUX" | "NUL" | "CONIN$" | "CONOUT$" { return true }
  number = stem.strip_prefix("COM") else stem.strip_prefix("LPT") else return false
  number is "1" | "2" | "3" | "4" | "5" | "6" | "7" | "8" | "9" | "¹" | "²" | "³"
}
