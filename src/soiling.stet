// What the detector finds in one row, and the tracer works from.
import ./spans { Span }

// Only dirt makes a flaw. Stains are fainter, and only count toward the width of the dirt in them.
pub type Soil { pub readonly dirt: List<Span>, pub readonly stains: List<Span> }
  claim spans.are_apart(@dirt) and spans.are_apart(@stains)

pub fn Soil.new(take dirt: List<Span>, take stains: List<Span>) -> Soil {
  proved require spans.are_apart(dirt), spans.are_apart(stains)
  claim result.dirt == old dirt and result.stains == old stains

  Soil { dirt, stains }
}

pub spec fn Soil.is_empty(self) -> Bool { @dirt.is_empty() and @stains.is_empty() }
