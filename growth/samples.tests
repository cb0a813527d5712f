// Small grammars for tests to generate. With so few placeholders, most of them have loops.
import ./sizes { Production }

pub const placeholder_count = 4

pub type Number = Int where 0 <= it < placeholder_count
pub type Few = Int where 0 <= it <= 3
pub data Sample { placeholder: Number, nodes: Few, holes: [Number?; 3] }

pub fn production(placeholder: Size, nodes: Size, holes: [Size]) -> Production {
  Production { placeholder, nodes, holes }
}

pub fn productions_of(samples: [Sample]) -> List<Production> {
  samples.map(sample => {
    var holes = List<Size>()
    for hole in sample.holes {
      if hole is some(number) { holes.push(number) }
    }

    Production { placeholder: sample.placeholder, nodes: sample.nodes, holes }
  })
}

// Each of the `height` placeholders after `ground` turns into two of the one before.
pub fn doublings(ground: Size, height: Size) -> List<Production> {
  List.filled_by(height, n => production(ground + n + 1, 0, [ground + n, ground + n]))
}
