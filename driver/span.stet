// The least and the greatest of some values. It's generic because a reading is a `Quantity`, but
// what's worked out from one may be beyond that range.

pub data Span<T> { least: T, greatest: T }

internal fn Span.new<T: Plain>(value: T) -> Span<T> { Span { least: value, greatest: value } }

internal fn Span.including<T: Plain + Ordered>(self, value: T) -> Span<T> {
  Span {
    least: if value < @least { value } else { @least },
    greatest: if value > @greatest { value } else { @greatest },
  }
}

internal fn Span.width<T: Number>(self) -> F64 { F64(@greatest) - F64(@least) }
