const style_sheet: Str = embed "../style.css"

test "the style sheet has a different color for each number, in light and in dark" {
  colors = List.filled_by(hues + 1, i => {
    rule = style_sheet.cut_text(".candidate-{i} \{ --hue: light-dark(").1 else panic("no rule")
    rule.cut(')').0.split_text(", ").list()
  })

  for mode in 0..2 {
    expect Set.of(colors.map(both => "{both[mode]}")).size == hues + 1
  }
}
