// The laws of the package's public calls. This file is only here for its proofs.
import ./clean_path { CleanPath, reads_back }
import ./pathclean { NoRoute, Style, clean, join, relative }
import ./roots { current_folder }

pub proof fn cleaning_twice_changes_nothing(path: Str, style: Style) {
  claim if style == :posix { clean(path, style) succeeds }
  claim if clean(path, style) returns cleaned { clean(cleaned, style) == cleaned }

  if CleanPath.parse(path, style) returns parsed { reads_back(parsed, style) }
}

pub proof fn route_leads_to_target(base: Str, target: Str, style: Style) {
  claim if relative(base, target, style) returns route {
    join(base, route, style) == clean(target, style)
  }

  // Returning an absolute target as it is would meet the claim above.
  claim if relative(base, target, style) returns route {
    CleanPath.parse(route, style).root == current_folder and clean(route, style) == route
  }

  if CleanPath.parse(base, style) returns from and CleanPath.parse(target, style) returns to {
    if from.route_to(to) returns route { reads_back(route, style) }
  }
}

pub proof fn when_there_is_a_route(base: Str, target: Str, style: Style) {
  require CleanPath.parse(base, style) succeeds, CleanPath.parse(target, style) succeeds

  spec from = CleanPath.parse(base, style)
  spec to = CleanPath.parse(target, style)

  claim if from.root != to.root { relative(base, target, style) fails NoRoute.different_roots }

  // The target has to begin with every ".." that the base does.
  claim if from.root == to.root {
    (relative(base, target, style) succeeds)
      == every i, step in from.steps { step != ".." or (i < to.steps.size and to.steps[i] == "..") }
  }
}

// This is stated on the text, so that it doesn't depend on how roots are read.
pub proof fn different_drives_have_no_route(base: Str, target: Str) {
  require base.size >= 2 and base[0].is_letter() and base[1] == ':'
  require target.size >= 2 and target[0].is_letter() and target[1] == ':'
  require base[0].lower_ascii() != target[0].lower_ascii()
  claim relative(base, target, :windows) fails NoRoute.different_roots
}
