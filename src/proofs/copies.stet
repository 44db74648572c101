// What Copies holds, which is why its vetoes follow the rule.
part of copies

// Each veto names a color, and the first two name different ones.
spec fn are_distinct_colors(vetoes: [Veto]) -> Bool {
  (every veto in vetoes { veto is :color(_, _) })
    and if vetoes.size >= 2 { vetoes[0] is :color(_, first) and vetoes[1].bars(first) }
}

// A veto keeps these contents from this color of the product.
spec fn Copies.bar(self, digest: Digest, product: Text, color: Text?) -> Bool {
  @colors.get((product, digest)) is some(vetoes) and any veto in vetoes { veto.bars(color) }
}

// The picture has these contents, and its name is clear and gives the product another color.
spec fn clearly_bars(picture: Picture, digest: Digest, product: Text, color: Text?) -> Bool {
  picture.digest == digest
    and picture.verdict is :clear(subject)
    and subject.product == product
    and subject.color is not none
    and subject.color != color
}

// The two maps leave out none of these pictures, and add nothing.
spec fn Copies.are_of(self, pictures: [Picture]) -> Bool {
  (every digest: Digest {
    (@unclear.get(digest) else [])
      == pictures.filter(each => each.verdict is :unclear(_)).filter(each => each.digest == digest)
  })
    and every digest: Digest, product: Text, color: Text? {
      @bar(digest, product, color)
        == any picture in pictures { clearly_bars(picture, digest, product, color) }
    }
}
