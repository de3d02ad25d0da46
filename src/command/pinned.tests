// These pictures are pinned by their digests, so that no edit changes a letter's route, its timing
// or the markup by accident. Only change a digest if the owner has asked for another picture.
import codec
import sha256
import server/scenarios { run_command }
import ../main { with_tool }

fn digest_of(arguments: Str) -> Text {
  codec.hex(sha256.sha256(run_command(arguments).stdout)).first_bytes(16)
}

test "everyday phrases have exactly these pictures, with no --pen or with --pen 9" with scenarios {
  with_tool(() => {
    (arguments, digest) = each(
      ("LEMON MELON", "4e8f341382d3079f"),
      ("Listen Silent! 'Tinsels, 7s'", "62cbb982137a2a4a"),
      (`-w 9 "A decimal point" "I'm a dot in place!"`, "ead1d3b05b90c305"),
      (`--capitals "Slot machines" "Cash lost in 'em" ""`, "f4867a0f1ba90f3e"),
      ("'one,\ntwo' 'one\ntwo.'", "ba5ea47faa7940ea"),
      ("'Î Wig, été' 'î wIG ÉTÉ'", "9162e225babc4134"),
    )
    expect digest_of("{each("", "--pen 9")} {arguments}") == digest
  })
}

test "a puzzler's phrases have exactly these pictures, with no --pen or with --pen 9"
    with scenarios {
  with_tool(() => {
    (arguments, digest) = each(
      ("Listen Silent!", "c8ad5a3fe9627553"),
      ("-w 9 'Clint Eastwood' 'Old West action'", "262f3f46c7054536"),
      ("'Î Wig, été' 'î wIG ÉTÉ'", "ba59e486bdf76641"),
    )
    expect digest_of("--puzzle {each("", "--pen 9")} {arguments}") == digest
  })
}

// Here nearly every letter changes lines, and some get stuck and have to go by the margin.
test "the short search gives blocks of 100 characters exactly this picture" with scenarios {
  set_time_limit(120s)
  with_tool(() => {
    (a, b) = ("aaaa ".repeat(10), "bbbb ".repeat(10))
    expect digest_of("'{a}{b}' '{b}{a}'") == "6cfbae18e75feb6e"
  })
}

// Some hoppers here only get a route at their second try, and some need square corners.
test "the long search gives a phrase of 101 characters exactly this picture" with scenarios {
  set_time_limit(120s)
  with_tool(() => {
    (a, b) = ("WWW ".repeat(12), "WM ".repeat(12))
    expect digest_of("-w 20 '{(a + b).pad_end(101)}' '{b}{a}'") == "bed2cc513886d3ad"
  })
}

test "the crowded search gives blocks of 120 characters exactly this picture" with scenarios {
  set_time_limit(120s)
  with_tool(() => {
    (a, b) = ("aaaa ".repeat(12), "bbbb ".repeat(12))
    expect digest_of("'{a}{b}' '{b}{a}'") == "9fc178d9a2b7b1ef"
  })
}
