// Recognizes the names that `confine` refuses. They look as if they're inside a folder, but may
// lead somewhere else.
import ./devices { is_device_name }
import ./meaning { is_ordinary }
import ./roots { Style }

pub fn is_unsafe_name(name: Str, style: Style) -> Bool {
  claim result == not is_ordinary(name, style)

  // A system call stops reading at a NUL, so it would take "..\0a" for "..".
  if name.has(0) { return true }
  if style == :posix { return false }

  // A colon can name a drive, a device or a stream, and a question mark can begin a device path.
  // Windows drops a name's trailing dots and spaces, so ".. " may be read as another step.
  name.has(':')
    or name.has('?')
    or name.bytes.all(byte => byte == '.' or byte == ' ')
    or is_device_name(name)
}
