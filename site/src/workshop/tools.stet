// The fields and buttons under the workshop's picture.
import ../rules/edits { Field, value_of }
import ../rules/layout { Course, Layout }
import ../rules/shelf { Kept }
import ../rules/street { Hour }
import ./bench
import ./phrases

pub view Tools(kept: Kept) {
  <section class="tools" aria-label="Workshop">
    <div class="fields"><StreetFields layout={kept.layout}/></div>
  </section>
}

view StreetFields(layout: Layout) {
  <label class="double">
    <span>"Name"</span>
    <input autocomplete="off" value={layout.name} on.change={bench.make(:rename(value))}/>
  </label>
  <label>
    <span>"Time of day"</span>
    <select value={layout.hour} on.change={bench.make(:set_hour(value))}>
      for hour in Hour.all { <option value={hour.name}>{hour.name}</option> }
    </select>
  </label>
  <Number course={layout.course} field={:width}/>
  <Number course={layout.course} field={:garage_height}/>
  <Number course={layout.course} field={:par}/>
  <Number course={layout.course} field={:supply}/>
}

// A value counts once it's finished, or 150 would pass through 15 on its way to being refused.
view Number(course: Course, field: Field) {
  <label>
    <span>{phrases.label(field)}" "<small>{phrases.range(field)}</small></span>
    <input
      type="number"
      inputmode="decimal"
      step={if field == :par { "1" } else if field is :loss(_) { "0.05" } else { "0.1" }}
      aria-label={phrases.label(field)}
      aria-description={phrases.range(field)}
      value={phrases.number(field, value_of(course, field))}
      on.change={bench.type_in(field, value)}
    />
  </label>
}
