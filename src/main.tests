// The command's arguments, streams and exit codes. What it answers is tested in end_to_end/.

import server/scenarios { CommandResult, run_command, write_file }

const two_entries = """
  entry data payload 1500
  entry control payload 60
  stage vlan: add 2
  stage mac: add 14, append 4
  stage dma: align 8
  route data -> mac 95%
  route data -> vlan 5%
  route vlan -> mac
  route control -> vlan
  route mac -> dma
  """

// Only `data` has a conflict, so `control` takes the copied route without being copied.
const two_entries_report = """
  buffer                 traffic  offset  size  base alignment
  entry data             100.00%      14  1518               8
    copy on vlan -> mac    5.00%      14  1520               8
  entry control          100.00%      16    80               8

  """

pub fn report_for(description: [u8]) -> Text { answer_for(description).report }

// Why a description is refused, as "LINE: MESSAGE", or else "accepted".
pub fn refusal(description: Str) -> Text {
  _ = report_for(description) catch e { return "{e.line else 0}: {e.message}" }
  "accepted"
}

pub fn with_tool(scene: fn()) {
  scenarios.run(main, autostart: false, files: [("radio", two_entries)], scene)
}

test "a description comes from a file or from standard input" with scenarios {
  with_tool(() => {
    printed = CommandResult { stdout: two_entries_report }
    expect run_command("radio") == printed
    expect run_command("", input: two_entries) == printed
    expect run_command("-", input: two_entries) == printed
  })
}

test "a file may have CR LF, comments, and routes before their stages" with scenarios {
  description = """
    # Only the downlink has a conflict.
    route down -> mac 95%
    route down -> vlan 5%
    route control -> vlan
    route vlan -> mac 80%
    route mac -> dma
    route mac -> trace 0%  # It still needs its room.
    entry down payload 1500
    entry control payload 60
    stage vlan: add 2
    stage mac: add 14, append 4
    stage dma: align 8
    stage trace: add 32, append 8

    """
  stdout = """
    buffer                 traffic  offset  size  base alignment
    entry down             100.00%      46  1558               8
      copy on vlan -> mac    4.00%      46  1560               8
    entry control          100.00%      48   120               8

    """
  with_tool(() => {
    write_file("radio.stages", description.replace("\n", "\r\n"))
    expect run_command("radio.stages") == CommandResult { stdout }
  })
}

test "an entry point with no routes needs only its payload" {
  expect report_for("entry in payload 0").lines()[1].words().list()
    == ["entry", "in", "100.00%", "0", "0", "1"]
}

test "a refused description exits with 1, and prints no plan" with scenarios {
  with_tool(() => {
    expect run_command("", input: "")
      == CommandResult { exit_code: 1, stderr: "headroom: there's no entry point\n" }
    expect run_command("", input: "{two_entries}\nroute vlan -> vlan 0%") == CommandResult {
      exit_code: 1,
      stderr: "headroom: line 11: the loop vlan -> vlan adds 2 bytes of header on each turn, so one of its routes needs a limit\n",
    }
  })
}

test "a stage is refused if one entry point's packets are too short, even if another's aren't" {
  expect refusal("""
    entry long payload 1500
    entry short payload 19
    stage ip: strip 20
    route long -> ip
    route short -> ip
    """)
    == "3: ip removes 20 bytes, but no packet from short is that long there"
}

test "a file that can't be read exits with 2" with scenarios {
  with_tool(() => {
    name = each("x", "missing.stages")
    expect run_command(name)
      == CommandResult { exit_code: 2, stderr: "headroom: \"{name}\": no such file or folder\n" }
  })
}

test "a wrong argument exits with 2, and prints no plan" with scenarios {
  with_tool(() => {
    result = run_command(each("--fast", "radio radio"))
    expect result.exit_code == 2 and result.stdout == ""
  })
}

test "a damaged description is planned or refused, and never crashes" (position: u16, byte: u8?) {
  var input = copy "{two_entries}\nroute vlan -> vlan 0% limit 2".bytes
  index = Int(position) % input.size
  if byte is some(replacement) { input[index] = replacement } else { input.truncate(index) }
  _ = report_for(input) catch _ {}
}

test "bytes that aren't text are refused" {
  expect report_for([0xff]) fails Mistake { line: none, message: "the description isn't UTF-8" }
}
