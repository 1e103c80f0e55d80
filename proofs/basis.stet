// Why a lattice's rows are a basis, and why it has only one in Hermite normal form.
import ../span {
  Numbers, Whole, at, is_echelon, is_hermite, is_in_flat, lead, plus, scaled, spans, spans_all,
}
import ./products

pub proof fn echelon_is_independent(rows: [List<Int>], size: Int) {
  require size >= 0, is_echelon(rows, size)
  claim span.is_independent(rows, size)

  prove every counts: Numbers {
    if span.is_sum(rows, counts.all, span.zero(size)) {
      every count in counts.all { count == 0 }
    }
  } by {
    products.zero_sum_is_empty(rows, counts.all, span.zero(size))
  }
}

// No sum of the rows leads before the first row does.
proof fn leads_later(rows: [List<Int>], vector: [Int]) {
  require is_echelon(rows, vector.size), spans(rows, vector), lead(vector) < vector.size
  claim rows.size > 0 and lead(rows[0]) <= lead(vector)
}

// Only the first row uses its own leading axis, so that says how often a sum has it.
proof fn first_count(rows: [List<Int>], vector: [Int]) {
  require is_echelon(rows, vector.size), rows.size > 0, spans(rows, vector)
  claim any times: Whole {
    spans(rows[1..], plus(vector, times.value, rows[0]))
      and vector[lead(rows[0])] + times.value * rows[0][lead(rows[0])] == 0
  }

  span.peel(rows, vector)
  prove every times: Whole {
    if spans(rows[1..], plus(vector, times.value, rows[0])) {
      vector[lead(rows[0])] + times.value * rows[0][lead(rows[0])] == 0
    }
  } by {
    span.unused_axis(rows[1..], plus(vector, times.value, rows[0]), lead(rows[0]))
  }
}

// A sum that's 0 on the first row's leading axis has none of that row.
proof fn rest_spans(rows: [List<Int>], vector: [Int]) {
  require is_echelon(rows, vector.size), rows.size > 0, spans(rows, vector)
  require vector[lead(rows[0])] == 0
  claim spans(rows[1..], vector)

  first_count(rows, vector)
}

proof fn rests_are_spanned(a: [List<Int>], b: [List<Int>], size: Int) {
  require is_echelon(a, size), is_echelon(b, size), a.size > 0, b.size > 0, spans_all(a, b)
  require lead(a[0]) == lead(b[0])
  claim spans_all(a[1..], b[1..])

  prove every row in b[1..] { spans(a[1..], row) } by { rest_spans(a, row) }
}

proof fn pivot_is_least(rows: [List<Int>], vector: [Int]) {
  require is_echelon(rows, vector.size), rows.size > 0, spans(rows, vector)
  require rows[0][lead(rows[0])] > 0, vector[lead(rows[0])] > 0
  claim rows[0][lead(rows[0])] <= vector[lead(rows[0])]
  claim if rows[0][lead(rows[0])] == vector[lead(rows[0])] {
    spans(rows[1..], plus(vector, -1, rows[0]))
  }

  first_count(rows, vector)
}

pub proof fn hermite_is_unique(a: [List<Int>], b: [List<Int>], size: Int) {
  require is_echelon(a, size), is_hermite(a), is_echelon(b, size), is_hermite(b)
  require spans_all(a, b), spans_all(b, a)
  claim a == b
  decreases a.size

  if a.size > 0 {
    rests_are_spanned(a, b, size)
    hermite_is_unique(a[1..], b[1..], size)

    // The first rows differ by a sum of the others, and by less than any of their pivots.
    pivot_is_least(a, b[0])
    pivot_is_least(b, a[0])
    difference = plus(b[0], -1, a[0])
    prove every j in 1..a.size { span.is_remainder(difference, a[j]) }

    span.spanned_remainder_is_zero(a[1..], difference, size)
  }
}

// Each row of `fine` leads on the same axis as that row of `coarse`, with no larger a step.
pub spec fn is_finer(fine: [List<Int>], coarse: [List<Int>]) -> Bool {
  fine.size == coarse.size and every i, row in fine {
    lead(row) == lead(coarse[i]) and 0 < at(row, lead(row)) <= at(coarse[i], lead(row))
  }
}

proof fn flat_leads_later(rows: [List<Int>], vector: [Int]) {
  require is_echelon(rows, vector.size), is_in_flat(rows, vector), lead(vector) < vector.size
  claim rows.size > 0 and lead(rows[0]) <= lead(vector)
  claim if lead(rows[0]) < lead(vector) { is_in_flat(rows[1..], vector) }

  prove every times: Whole {
    if times.value > 0 and spans(rows, scaled(times.value, vector)) {
      rows.size > 0
        and lead(rows[0]) <= lead(vector)
        and (lead(rows[0]) == lead(vector) or is_in_flat(rows[1..], vector))
    }
  } by {
    multiple = scaled(times.value, vector)

    // The multiple is a sum of the rows, and it leads where the vector does.
    leads_later(rows, multiple)
    if lead(rows[0]) < lead(vector) { rest_spans(rows, multiple) }
  }
}

pub proof fn flat_is_finer(flat: [List<Int>], rows: [List<Int>], size: Int) {
  require is_echelon(flat, size), is_hermite(flat), is_echelon(rows, size), is_hermite(rows)
  require spans_all(flat, rows), every row in flat { is_in_flat(rows, row) }
  claim is_finer(flat, rows)
  decreases flat.size

  if rows.size > 0 { leads_later(flat, rows[0]) }
  if flat.size > 0 {
    flat_leads_later(rows, flat[0])
    rests_are_spanned(flat, rows, size)
    flat_is_finer(flat[1..], rows[1..], size)
    pivot_is_least(flat, rows[0])
  }
}
