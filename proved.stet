// The laws of the package's public calls. This file is only here for its proofs.
import ./clean_path { CleanPath, reads_back }
import ./pathclean { Style, clean }

pub proof fn cleaning_twice_changes_nothing(path: Str, style: Style) {
  claim if style == :posix { clean(path, style) succeeds }
  claim if clean(path, style) returns cleaned { clean(cleaned, style) == cleaned }

  if CleanPath.parse(path, style) returns parsed { reads_back(parsed, style) }
}
