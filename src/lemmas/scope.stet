// Why a query that's rearranged has the same scope, and is still accepted.
part of scope

pub proof fn same_scans(summaries: Tables, scans: [Scan], first: Scope, second: Scope) {
  require first.is_of(summaries, scans), second.is_of(summaries, scans)
  claim identical(first, second)

  same_members_sorted(first.sources, second.sources, (a, b) => a.alias < b.alias)
}

pub proof fn accepts_included(tables: Scope, asked: Query, other: Query) {
  require asked.includes(other)
  claim if tables.accepts(asked) { tables.accepts(other) }

  prove every each in other.conditions {
    if tables.accepts(asked) { tables.fits(each) }
  } by {
    fits_if_among(tables, asked.conditions, each)
  }
}

proof fn fits_if_among(tables: Scope, conditions: [Condition], part: Condition) {
  require part.is_among(conditions), every each in conditions { tables.fits(each) }
  claim tables.fits(part)

  if conditions.first_where(each => each.includes(part)) is some(written) {
    fits_part(tables, written, part)
    return
  }

  if part is :both(left, right) {
    fits_if_among(tables, conditions, left)
    fits_if_among(tables, conditions, right)
  }
}

proof fn fits_part(tables: Scope, written: Condition, part: Condition) {
  claim if written.includes(part) and tables.fits(written) { tables.fits(part) }

  fits_after_step(tables, written, part)
  if written is :both(left, right) {
    fits_part(tables, left, part)
    fits_part(tables, right, part)
  }
}

proof fn fits_after_step(tables: Scope, written: Condition, other: Condition) {
  claim if written.rearranges_to(other) { tables.fits(written) == tables.fits(other) }

  if written is :negation(a) and other is :negation(x) { fits_after_step(tables, a, x) }
  if written is :both(a, b) | :either(a, b) and other is :both(x, y) | :either(x, y) {
    fits_after_step(tables, a, x)
    fits_after_step(tables, b, y)
  }
}
