// How a history's batches add up to its leads.

part of handoff

spec fn has_leads_of(batch: Batch, plain: [Lead], setting: Setting) -> Bool {
  batch.first_lead + batch.lead_count <= plain.size and every i in 0..batch.lead_count {
    identical(plain_lead(batch, i, setting), plain[batch.first_lead + i])
  }
}

spec fn has_lines(lines: [u32], plain: [Lead], count: Int) -> Bool {
  count <= plain.size
    and every i in 0..count { plain[i].is_in_order() and has_line(lines, i, plain[i]) }
}
