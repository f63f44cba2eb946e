// Translates paths between the two styles, by a map of the folders that are the same place.
import ./clean_path { CleanPath }
import ./folders { Folders }
import ./roots { BadRoot }

// A pair's two folders have the same place in their lists.
pub type PathMap { windows: Folders, posix: Folders }

// Why a map can't be made. The position counts from 1.
pub data BadPair { position: Int, reason: PairProblem }

pub type PairProblem = malformed(BadRoot) | not_absolute | repeated_folder

pub BadPair is Shown {
  fn text(self) -> Text { "pair {@position}: {@reason}" }
}

pub PairProblem is Shown {
  fn text(self) -> Text {
    match self {
      :malformed(problem) => "{problem}"
      :not_absolute => "a folder isn't absolute"
      :repeated_folder => "a folder is the same as an earlier pair's"
    }
  }
}

pub fn map_of(pairs: [(Text, Text)]) -> PathMap fails BadPair {
  var windows = Folders.new(), posix = Folders.new()
  for index, pair in pairs {
    position = index + 1
    windows_folder = CleanPath.parse(pair.0, :windows) catch problem {
      fail BadPair { position, reason: :malformed(problem) }
    }

    posix_folder = CleanPath.parse(pair.1, :posix) catch problem {
      fail BadPair { position, reason: :malformed(problem) }
    }

    if not windows_folder.root.is_absolute(:windows) or not posix_folder.root.is_absolute(:posix) {
      fail BadPair { position, reason: :not_absolute }
    }

    if not windows.add(windows_folder) or not posix.add(posix_folder) {
      fail BadPair { position, reason: :repeated_folder }
    }
  }

  PathMap { windows, posix }
}
