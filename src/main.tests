// These tests run the real main on a simulated machine. They're about its options, its refusals and
// saving the design. What it draws is tested in scenes/, which has a file for each subject.
import server/scenarios { CommandResult, check_all_or_nothing, read_file, run_command, write_file }
import ./scenes/helpers { draws_nothing, refusal }

pub const wedge_body = `<path fill="red" d="M0 0L9 2L0 4Z"/>`
pub const wedge = "<svg>" + wedge_body + "</svg>"

pub fn with_tool(scene: fn()) {
  files = [("wedge.svg", wedge), ("text.svg", "<svg>\n<text/></svg>"), ("blank.svg", "<svg/>")]
  scenarios.run(
    main,
    autostart: false,
    files: files.map(((name, text)) => (name, text.bytes)),
    scene,
  )
}

test "counts that aren't hyperbolic are refused, with the reason" with scenarios {
  with_tool(() => {
    flat = "they tile a flat plane and never shrink, so raise one of the counts"
    expect run_command("-p 4 -q 4") == refusal(2, "can't draw 4-sided tiles, 4 to a corner: {flat}")
    expect run_command("--sides 5 --meet 3").stderr.contains("sphere")
    expect run_command("--sides 2").stderr.contains("at least 3 sides")
    expect run_command("--meet 1001").stderr.contains("above 1,000")
    expect run_command("--sides 7 --meet 3 --smallest 20").exit_code == 0
  })
}

test "sizes that leave nothing to draw, or too much, are refused" with scenarios {
  with_tool(() => {
    expect run_command("--smallest 299")
      == refusal(2, "even the central tile is narrower than --smallest")
    expect run_command("--smallest 0.0001")
      == refusal(2, "--width can be at most 1,000,000 times --smallest")
    for size in ["0", "-3", "nan", "inf", "wide"] {
      expect run_command("--width {size}").exit_code == 2
    }
  })
}

test "the design is as wide as was asked, and is printed or saved" with scenarios {
  with_tool(() => {
    output = run_command("--width 120.5 --smallest 10").stdout
    expect output.contains(`width="120.5mm" height="120.5mm"`) and output.ends_with("</svg>\n")
    expect run_command("--width 120.5 --smallest 10 -o disk.svg") == CommandResult {}
    expect read_file("disk.svg") == output
    expect run_command("--smallest 10 -o missing/disk.svg").exit_code == 3
  })
}

test "whatever fails, the saved design is the old one or the new one" with scenarios {
  with_tool(() => {
    expect run_command("wedge.svg --smallest 80 -o disk.svg").exit_code == 0
    check_all_or_nothing("wedge.svg --smallest 30 -o disk.svg")
  })
}

test "a motif that can't be used is reported, and nothing is saved" with scenarios {
  with_tool(() => {
    expect run_command("none.svg -o disk.svg") == refusal(1, "none.svg: no such file or folder")
    expect run_command("blank.svg -o disk.svg") == draws_nothing("blank.svg")
    expect run_command("text.svg -o disk.svg")
      == refusal(1, "text.svg: line 2: <text>: this isn't supported, so convert it to plain paths")
    expect read_file("disk.svg") is none
  })
}

test "the design never overwrites its motif" with scenarios {
  with_tool(() => {
    expect run_command("wedge.svg -o ./wedge.svg") == refusal(2, "--out would overwrite the motif")
    expect read_file("wedge.svg") == wedge
  })
}

test "the design never overwrites its tracing" with scenarios {
  with_tool(() => {
    expect run_command("--plain wedge.svg -o ./wedge.svg")
      == refusal(2, "--out would overwrite the --plain file")
    expect read_file("wedge.svg") == wedge
  })
}

test "a run that's refused leaves an earlier design as it was" with scenarios {
  (arguments, exit_code) = each(
    ("text.svg", 1),
    ("none.svg", 1),
    ("-p 4 -q 4", 2),
    ("--smallest 299", 2),
    ("--smallest 0.0001", 2),
    ("--ink fishy", 2),
  )
  with_tool(() => {
    write_file("disk.svg", "earlier")
    expect run_command("{arguments} -o disk.svg").exit_code == exit_code
    expect read_file("disk.svg") == "earlier"
  })
}
