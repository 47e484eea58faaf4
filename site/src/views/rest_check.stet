// The schedules that a ring would leave its doctors with, how much rest each would get, and their
// figures for the limits that are on.
import icons { Icon }
import zone
import ../desk
import ../findings
import ../rules/limits { Load, Limit }
import ../rules/ring { Ring }
import ../rules/shift { minutes_a_day }
import ../rules/timeline { Lane, Timeline, timeline_of }
import ../rules/wording { duration_text, limit_text, ring_kind, short_text, span_text }
import ./doctor { DoctorName, hue_of }

// With more days than this, only some of them are labeled.
const most_labels = 14

pub view RestCheck(ring: Ring) {
  if not findings.listed.has(ring) { return }

  applied = findings.applied_with(ring)
  timeline = timeline_of(desk.roster, applied, ring)

  <section class="rest-check" aria-label="Rest check">
    <header>
      <h2>"Rest check"</h2>
      <p>
        {ring_kind(ring)}
        if applied.size > 1 {
          ", applied together with {(applied.size - 1).with_noun("other", "others")}"
        }
      </p>
      <ul aria-hidden="true">
        <li><i class="bar given"></i>"Gives"</li>
        <li><i class="bar received"></i>"Gets"</li>
        <li><i class="rest"></i>"{desk.roster.rest_hours} h of rest"</li>
        <li><i class="bar kept"></i>"Also works"</li>
      </ul>
    </header>
    <div class="lanes" style.--days={timeline.day_count}>
      <Days timeline={timeline}/>
      for lane in timeline.lanes { <DoctorLane timeline={timeline} lane={lane}/> }
    </div>
  </section>
}

pub view NoRestCheck() {
  <section class="rest-check waiting wide-only" aria-label="Rest check">
    <h2>"Rest check"</h2>
    <p>"Once a ring closes, its doctors' new schedules are drawn here."</p>
  </section>
}

view Days(timeline: Timeline) {
  step = timeline.day_count.ceil_div(most_labels)

  <div class="lane days">
    <span></span>
    <div class="track">
      for at in 0..timeline.day_count by step {
        day = timeline.first_day + at
        midnight = Moment.checked_from_ms(day * 86_400_000) else continue
        <span
          class.minor={at / step % 3 != 0}
          style.left="{timeline.percent_at(day * minutes_a_day)}%"
        >
          {zone.format(if step == 1 { "%a %-d" } else { "%-d %b" }, midnight)}
        </span>
      }
    </div>
    <span class="verdict">"Shortest rest"</span>
    if not desk.roster.limits.are_off() {
      <span class="figures">
        for at, limit in desk.roster.limits.that_are_on() key at {
          <span
            class="figure"
            class.run={limit is :in_a_row(_)}
            data-tip="The limit is {limit_text(limit)}"
          >
            {heading_for(limit)}
          </span>
        }
      </span>
    }
  </div>
}

table heading_for(limit: Limit) -> Str {
  :week_hours(_) => "In seven days"
  :long_shift(_) => "After long shift"
  :in_a_row(_)   => "In a row"
}

view DoctorLane(timeline: Timeline, lane: Lane) {
  rest = desk.roster.rest_hours * 60
  is_short = lane.bars.any(bar => bar.kind is :too_close)

  <div class="lane" class.short={is_short} style.--hue={hue_of(lane.doctor)}>
    <span class="name"><DoctorName name={lane.doctor}/></span>
    <div class="track">
      <Span
        class="rest"
        timeline={timeline}
        from={lane.received.start.wall - rest}
        to={lane.received.end.wall + rest}
      />
      for bar in lane.bars if timeline.shows(bar.shift) {
        <Span
          class="bar {bar.kind.name}"
          data-tip="{bar.shift.post}, {span_text(bar.shift)}"
          timeline={timeline}
          from={bar.shift.start.wall}
          to={bar.shift.end.wall}
        />
      }
    </div>
    <span class="verdict">
      <Icon name={if is_short { icons.triangle_alert } else { icons.check }}/>
      match lane.shortest_rest {
        none => "Only shift"
        some(minutes) if minutes < 0 => "Overlap"
        some(minutes) => "{duration_text(minutes)}"
      }
    </span>
    if not lane.loads.is_empty() {
      <span class="figures">
        for at, load in lane.loads key at { <Figure load={load}/> }
      </span>
    }
  </div>
}

view Figure(load: Load?) {
  is_over = load is some(known) and known.is_breach()

  <span class="figure" class.run={load?.limit is some(:in_a_row(_))} class.over={is_over}>
    <Icon name={if is_over { icons.triangle_alert } else { icons.check }}/>
    match load {
      none => "Doesn't apply"
      some(run) if run.limit is :in_a_row(_) => "{run.figure.with_noun("shift", "shifts")}"
      some(other) => "{duration_text(other.figure)}"
    }
  </span>
}

view Span(timeline: Timeline, from: Int, to: Int, ...i) {
  <i
    ...
    style.left="{timeline.percent_at(from)}%"
    style.right="{100.0 - timeline.percent_at(to)}%"
  ></i>
}
