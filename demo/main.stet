// A build tool that places its outputs. Their names come from a manifest that it doesn't trust.
import pathclean { Style }

fn place_outputs(project: Str, outputs: [Str], style: Style) {
  sources = pathclean.join(project, "src", style)
  build = pathclean.join(project, "build", style)
  Console.print("In {pathclean.clean(project, style)}:")

  for output in outputs {
    file = pathclean.confine(build, output, style) catch e {
      Console.print("  {output} is refused: {e}")
      continue
    }

    route = pathclean.relative(sources, file, style)
    Console.print("  {output} goes to {file}, which is {route} from the sources")
  }
}

fn main() {
  place_outputs("/work//app/./", ["lib//core.o", "tmp/../app", "../../.profile"], :posix)
  place_outputs("c:/work/old/../app", ["lib/core.obj", `D:\app.exe`, "nul.txt"], :windows)
}
