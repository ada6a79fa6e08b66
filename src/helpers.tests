import ./grid { Spot }

pub fn spots(pairs: [(Int, Int)]) -> List<Spot> { pairs.map(((x, y)) => Spot { x, y }) }
