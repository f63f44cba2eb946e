// A build tool that places its outputs. Their names come from a manifest that it doesn't trust.
// It also passes paths between a Windows machine and a container.
import pathclean { PathMap, Style }

fn place_outputs(project: Str, outputs: [Str], style: Style) {
  sources = pathclean.join(project, "src", style)
  build = pathclean.join(project, "build", style)
  Console.print("In {pathclean.clean(project, style)}:")

  // An output's name may have a line break or an escape code, even if it's allowed. Console.line
  // escapes those, and Console.print wouldn't.
  for output in outputs {
    file = pathclean.confine(build, output, style) catch e {
      Console.line("  {output} is refused: {e}")
      continue
    }

    route = pathclean.relative(sources, file, style)
    Console.line("  {output} goes to {file}, which is {route} from the sources")
  }
}

fn hand_over(map: PathMap, paths: [Str], style: Style) {
  for path in paths {
    translated = pathclean.translate(map, path, style) catch e {
      Console.print("  {path} is refused: {e}")
      continue
    }

    Console.print("  {path} is {translated}")
  }
}

fn main() {
  place_outputs("/work//app/./", ["lib//core.o", "tmp/../app", "../../.profile"], :posix)
  place_outputs("c:/work/old/../app", ["lib/core.obj", `D:\app.exe`, "nul.txt"], :windows)

  map = pathclean.path_map([(`C:\proj`, "/work"), (`D:\cache`, "/work/cache")])
  Console.print("From Windows to the container:")
  hand_over(map, [`c:\proj\src\a.c`, `..\lib\a.h`, `C:\proj\cache\a.o`], :windows)
  Console.print("From the container to Windows:")
  hand_over(map, ["/work/cache/a.o", "/work/12:30.log", "/workshop/a.c", "/work/aux.c"], :posix)
}
