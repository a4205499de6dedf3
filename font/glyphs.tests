test "the font has every letter and digit" {
  for character in "ABCDEFGHIJKLMNOPQRSTUVWXYZabcdefghijklmnopqrstuvwxyz0123456789 !?.,'-&♥".chars {
    expect glyphs.has(character)
  }
}

test "every stroke goes somewhere, ends on a point, and stays in its glyph's box" {
  for _, glyph in glyphs {
    for at, node in glyph.nodes {
      next = glyph.nodes.get(at + 1)
      if next is none or next?.role == :start { expect node.role == :through }
      expect 0.0 <= node.x < glyph.advance and -descender_depth <= node.y <= capital_height
    }
  }
}
