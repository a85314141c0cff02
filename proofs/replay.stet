// What it means for a replayed batch to agree with its leads' plain replays.

part of replay

internal spec fn Setting.accepts(self, events: [Event]) -> Bool {
  can_pack(events, @stage_count, @period)
}

// The plain replay of the lead at this position in a batch.
internal spec fn plain_lead(batch: Batch, position: Int, setting: Setting) -> Lead {
  Lead.of(batch.leads.get(position) else [], setting)
}

internal spec fn plain_leads(batch: Batch, setting: Setting) -> List<Lead> {
  batch.leads.map(events => Lead.of(events, setting))
}

internal spec fn lanes_of(batch: Batch, group: Group, setting: Setting) -> List<Lead> {
  count = min(lane_count, group.rows_in(batch.widths).first() else 0)
  group.leads[..count].map(position => plain_lead(batch, position, setting))
}

// Every group of the batch has its leads' events.
internal spec fn is_packed(batch: Batch, setting: Setting) -> Bool {
  batch.start == setting.calendar.start
    and batch.is_laid_out(batch.leads)
    and every group in batch.groups { batch.has_packed(group, batch.leads, setting.period) }
}

internal spec fn is_counted(page: [u32], batch: Batch, position: Int, setting: Setting) -> Bool {
  lead = plain_lead(batch, position, setting)
  lead.is_in_order() and has_line(page, position, lead)
}

internal spec fn is_shortlist_of(
  shortlist: Shortlist,
  batch: Batch,
  setting: Setting,
  scales: Scales,
) -> Bool {
  shortlist.first_lead == batch.first_lead
    and identical(shortlist.plain, plain_leads(batch, setting))
    and shortlist.is_sound(scales, setting.clocks)
}
