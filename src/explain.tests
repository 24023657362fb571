// What the command `explain` prints.
import server/scenarios { CommandResult, run_command }
import ./coder
import ./commands { quartet, refusal, revise }
import ./main { with_tool }
import ./revision
import ./show { Mark, Rules }
import ./staging { crowd, mirrored }
import ./typing

const finale: [u8] = embed "../examples/finale.csv"

const finale_code =
  "9ZKX0Y9VBW9S01CS1D82M3A7BT0QR6C482T89RHK7Y6CG" + "NS3THG7WX8TA1MPKCVQCKESZG57FAR8E880F290D0YF3B"

test "the example is explained as it was drawn" with scenarios {
  with_tool(() => {
    code = run_command("encode -", input: finale).stdout
    expect run_command("explain", input: code).stdout == """
      formation 1
          34 bits  1-8: row from (-3.5, 0) to (3.5, 0)
          26 bits  9-24: copy of 1-16, moved by (0, 1.5)
      formation 2
          34 bits  1-15: arc of radius 5 about (0, 0), from 0° through 180°
          41 bits  16-23: copy of 1-8 in formation 1, scaled by 1.2, moved by (0, -2)
          22 bits  24: stragglers
      formation 3
         204 bits  1-12: stragglers
          20 bits  13-24: mirror of 1-12
      formation 4
          28 bits  1-24: copy of formation 3, turned 30°, moved by (0, 2)

      """
    expect run_command("explain {code[1..]}") == refusal(1, "the code is mistyped or incomplete")
  })
}

test "each revision's groups are explained under a heading, after the code's" with scenarios {
  sent = List.filled_by(3, seed => crowd(12, 9000, seed))
  code = staging.checked_code(sent, Rules { tolerance: 0, spacing: 500 })
  shifted = staging.moved(sent[0][..11], 1000, 0)
  revised = staging.show_of([
    shifted,
    mirrored(shifted),
    sent[2][..11],
    staging.turned(sent[1][..11], 90.0),
  ])
  with_tool(() => {
    first = revise(code, sheet.format(revised).lines()[1..].join("\n")).stdout.trim()
    held = history.follow("{code} + {first}").latest
    exact = typing.spell(revision.write_exact(held, coder.decode(quartet)))
    (of_code, of_revisions) =
      run_command("explain {code} + {first} + {exact}").stdout.cut_text("\n\n")
    expect "{of_code}\n" == run_command("explain {code}").stdout
    expect of_revisions == """
      revision 1
      dancers dropped: 12
      formations added: 4
      formation 1
          21 bits  1-11: copy of formation 1 as it was, moved by (1, 0)
      formation 2
          18 bits  1-11: mirror of formation 1
      formation 4
          25 bits  1-11: copy of formation 2 as it was, turned 90°

      revision 2
      dancers dropped: 5-11
      formations dropped: 3-4
      formation 1
          41 bits  1-4: stragglers
      formation 2
          41 bits  1-4: stragglers

      """
  })
}

test "a new formation or dancer is explained by its place, and not as a copy" with scenarios {
  (sent, words) = each(
    ("00E0C9G70R7QKR0PWX69Z", "formations added: 5\nformation 5\n    23 bits  1-24: at (-20, 0)\n"),
    (
      "00Y0C9G760DRG3R3YG0FMG0F0FT0F0FT040Y7",
      """
        dancers added: 25
        formation 1
            23 bits  25: at (5.2, 0)
        formation 2
            21 bits  25: stragglers
        formation 3
            23 bits  25: at (5.2, 0)
        formation 4
            23 bits  25: at (5.2, 0)

        """,
    ),
  )

  with_tool(() => {
    of_code = run_command("explain {finale_code}").stdout
    expect run_command("explain {finale_code} + {sent}")
      == CommandResult { stdout: "{of_code}\nrevision 1\n{words}" }
  })
}

test "a revision that copies some marks and places another is explained in full" with scenarios {
  with_tool(() => {
    explained = run_command("explain QY3G37SC32RHZJDRPX4WDARB370 + 00E02SDB60Q1GF034S6KR")
    expect explained.exit_code == 0
    expect explained.stdout == """
      formation 1
          97 bits  1-8: stragglers

      revision 1
      dancers added: 9
      formation 1
          21 bits  1-8: copy of formation 1 as it was, moved by (1, 0); 9: at (1, 0)

      """
  })
}

test "a new dancer who's in a copy with the others is explained by place" with scenarios {
  sent = crowd(12, 9000)
  code = staging.checked_code([sent], Rules { tolerance: 0, spacing: 500 })
  revised = staging.show_of([staging.moved(sent + [Mark { x: 0, y: 0 }], 1000, 0)])
  with_tool(() => {
    text = revise(code, sheet.format(revised).lines()[1..].join("\n")).stdout.trim()
    expect run_command("explain {code} + {text}").stdout
      .ends_with(" bits  1-12: copy of formation 1 as it was, moved by (1, 0); 13: at (1, 0)\n")
  })
}
