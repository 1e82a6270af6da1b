// Which files `--out` replaces, and which it spares.
import file_details
import server/scenarios { CommandResult, read_file, read_file_bytes, run_command, write_file }
import /src/main { light_frame, light_sizes, refusal, stereo, with_tool }

with scenarios

// Saves the plan of `light_frame` over a file that may be written but not read.
fn save_over_unreadable(earlier: Str) -> CommandResult {
  write_file("out", earlier)
  file_details.chmod("out", 0o200)
  result = run_command("--text -o out", input: light_frame)
  file_details.chmod("out", 0o600)
  result
}

test "the chart isn't saved over a description that came by standard input" {
  with_tool(() => {
    expect run_command("-o in", input: stereo)
      == refusal(2, "--out would overwrite the frame's description (see --help)")
    expect read_file("in") == stereo
  })
}

test "the chart isn't saved over a frame that was piped in with its sizes" {
  with_tool(() => {
    write_file("a.frame", light_frame)
    expect run_command("-o a.frame", input: light_frame + light_sizes)
      == refusal(2, "--out would overwrite the frame's description (see --help)")
    expect run_command("a.frame --text") == CommandResult {
      stdout: """
        Headset frame
        2 passes in 2 steps, 2 buffers on 2 tracks.
        Most crowded: 2 buffers alive at step 2, warp. No order of these steps needs fewer.

        step  alive  pass
           1      1  light
           2      2  warp

        track  from  to  buffer
            1     1   2  color
            2     2   2  panel

        """,
    }
  })
}

test "a file is spared if it holds any part of the description, unless it's blank" {
  description = "\u{feff}pass a writes é \t\r\n\u{a0}\n\noutput é #\n"
  blanks = " \t\r\n\u{a0}\n\n"
  start = each(0..description.size)
  with_tool(() => {
    chart = run_command("--text", input: description).stdout
    for end in start..=description.size {
      part = description.bytes[start..end]
      write_file("out", part)
      result = run_command("--text -o out", input: description)
      if part.utf8() is some(text) and blanks.contains(text) {
        expect result == CommandResult {} and read_file("out") == chart
      } else {
        expect result == refusal(2, "--out would overwrite the frame's description (see --help)")
        expect read_file_bytes("out") is some(kept) and kept == part
      }
    }
  })
}

test "a file that's blank, or only nearly part of the description, is replaced" {
  earlier = each("\n", light_frame + "\n", light_sizes + light_frame, light_frame.upper_ascii())
  with_tool(() => {
    write_file("out", earlier)
    expect run_command("--text -o out", input: light_frame + light_sizes) == CommandResult {}
    expect read_file("out") == run_command("--text", input: light_frame + light_sizes).stdout
  })
}

test "a file that can't be read is spared, if it's small enough to be part of the description" {
  earlier = each("?", light_frame, light_frame.upper_ascii())
  with_tool(() => {
    expect save_over_unreadable(earlier) == refusal(2, "\"out\": access is denied")
    expect read_file("out") == earlier
  })
}

test "a file that can't be read is replaced, if it's empty or larger than the description" {
  earlier = each("", light_frame + "\n")
  with_tool(() => {
    expect save_over_unreadable(earlier) == CommandResult {}
    expect read_file("out") == run_command("--text", input: light_frame).stdout
  })
}
