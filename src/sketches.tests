// A space of three fields with three values each, so that a test can try every point.

import ./int_set { IntSet }
import ./region { Region }

pub type Sketch = [[Bool; 3]; 3]

pub fn region_of(sketch: Sketch) -> Region {
  Region { sides: sketch.map(side => IntSet.of([0, 1, 2].filter(n => side[n]))) }
}

pub fn space() -> Region { Region { sides: List.filled(3, IntSet.range(0, 3)) } }

pub fn all_points() -> List<List<Int>> { List.filled_by(27, n => [n / 9, n / 3 % 3, n % 3]) }
