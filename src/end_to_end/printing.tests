// How a report prints characters that are unsafe for a terminal.
import exec { Script }
import server/scenarios
import /src/lines { commit_line }
import /src/main { with_tool }
import ./scripted { answer, node, play_plan, two_ticks }

with scenarios

test "entries that differ only in a character that can't be shown are printed apart" {
  save = `{"type":"save","key":"k\u200E","value":0}` + "\n"
  with_tool(() => {
    result = play_plan(two_ticks, [
      node(answer(0, commit_line(1, `\u00e9 \u0080`))),
      node(answer(0, save + commit_line(1, `\u00e9 \u009f`))),
    ])
    expect result.exit_code == 1
      and result.stdout.lines() == [
        `plan: FAILED at tick 0: committed logs first differ at index 1: n0 had "é \u0080", and n1 has "é \u009f"`,
        "",
        "Fault schedule:",
        "",
        "Shortest stretch that shows it (3 events):",
        `  tick 0: n0 COMMITTED from index 1: ["é \u0080"]`,
        `  tick 0: n1 saved k\u200e: 0`,
        `  tick 0: n1 COMMITTED from index 1: ["é \u009f"]`,
      ]
  })
}

test "an unsafe character is spelled out wherever a node wrote it" {
  (lines, shown) = each(
    (`{"type":"send","to":0,"body":"@"}`, `sent: "@"`),
    (`{"type":"save","key":"@","value":"@"}`, `saved @: "@"`),
    (`{"type":"commit","index":1,"entries":[{"@":"@"}]}`, `[{"@":"@"}]`),
    ("bad @ line", "): bad @ line"),
  )
  (written, spelled) = each(
    ("\u{7f}", `\u007f`),
    ("\u{202e}", `\u202e`),
    ("\u{10feff}", `\udbff\udeff`),
    ("\u{fffd}", "\u{fffd}"),
  )

  with_tool(() => {
    crashes = Script { steps: [:stdout(lines.replace("@", written) + "\n")], code: 9 }
    result = play_plan(two_ticks, [crashes, node(answer(0) + answer(1))])
    expect result.stdout.contains(shown.replace("@", spelled) + "\n")
  })
}

test "the unsafe characters that four digits can't hold are printed as surrogate pairs" {
  with_tool(() => {
    result = play_plan("seeds 1 2\nticks 3\n", [
      node(answer(0, commit_line(1, `\udbff\ude80`))),
      node(answer(0, commit_line(1, `\udbff\udeff`))),
    ])
    expect result.exit_code == 1
      and result.stdout.lines() == [
        `plan: FAILED at tick 0: committed logs first differ at index 1: n0 had "\udbff\ude80", and n1 has "\udbff\udeff"`,
        "",
        "Fault schedule:",
        "",
        "Shortest stretch that shows it (2 events):",
        `  tick 0: n0 COMMITTED from index 1: ["\udbff\ude80"]`,
        `  tick 0: n1 COMMITTED from index 1: ["\udbff\udeff"]`,
      ]
  })
}
