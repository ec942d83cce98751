// These tests run the real main on a simulated machine.
import server/scenarios { CommandResult, read_file_bytes, run_command }

const box = "<svg viewBox='0 0 3 1'><rect width='3' height='1'/></svg>"

fn with_tool(scene: fn()) {
  scenarios.run(main, autostart: false, files: [("box.svg", box), ("bad.svg", "<svg>")], scene)
}

test "a silhouette is written at its printed size" with scenarios {
  with_tool(() => {
    expect run_command("-s box.svg -o out.png --width 25.4 --dpi 90") == CommandResult {}
    file = read_file_bytes("out.png") else []
    expect (file.be32(16), file.be32(20)) == (90, 30)
  })
}

test "a run that's refused says why, and writes nothing" with scenarios {
  (arguments, message) = each(
    ("-s none.svg -o out.png", "\"none.svg\": no such file or folder"),
    ("-s bad.svg -o out.png", "bad.svg: line 1: <svg> is never closed"),
    ("-s box.svg -o ./box.svg", "./box.svg is one of the inputs"),
  )

  with_tool(() => {
    expect run_command(arguments) == CommandResult { exit_code: 2, stderr: "pour: {message}\n" }
    expect read_file_bytes("out.png") is none
    expect read_file_bytes("box.svg") == box.bytes
  })
}
