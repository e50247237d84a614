// The fields and buttons under the workshop's picture.
import widgets/tabs
import ../navigation
import ../rules/edits { Field, value_of }
import ../rules/layout { Course, Layout, most_obstacles, most_pipes }
import ../rules/shelf { Kept }
import ../rules/street { Hour, Look }
import ../score { Score }
import ../sharing { CopyLink, WhyNoLink }
import ./dragging
import ./editing
import ./phrases
import ./selection { Section }

pub view Tools(kept: Kept) {
  live course = kept.layout.course

  <section class="tools" aria-label="Workshop">
    <tabs.Tabs
      id="parts"
      aria-label="What to change"
      items={Section.all}
      selected={selection.section}
      on.select={editing.choose_section(value)}
    >
      view label(section) { {section.label} }
    </tabs.Tabs>
    <tabs.Panel id="parts" class="fields">
      match selection.thing_in(@course) {
        some(:pipe(at)) => <PipeFields layout={kept.layout} at={at}/>
        some(:obstacle(at)) => <ObstacleFields layout={kept.layout} at={at}/>
        some(:supply) => {
          <Number course={@course} field={:supply}/>
          <Number course={@course} field={:place(:supply)}/>
          <p>"The supply is how high the main could lift water if nothing leaked."</p>
        }
        some(:duck) => {
          <Number course={@course} field={:place(:duck)}/>
          <Number course={@course} field={:duck_height}/>
        }
        none if selection.section == :street => <StreetFields layout={kept.layout}/>
        none => <p>"There are no obstacles yet."</p>
      }
      if selection.section == :obstacles { <AddObstacle layout={kept.layout}/> }
    </tabs.Panel>
    <div class="notes" role="status">
      <ul class="faults" aria-label="Faults">
        for at, fault in dragging.faults key at { <li>{phrases.fault(kept.layout, fault)}</li> }
      </ul>
      if dragging.faults.is_empty() { <p>"Drag things to move them, or the sky to scroll."</p> }
      <WhyNoLink kept={kept}/>
    </div>
    <div class="send">
      <div class="score"><Score stars={kept.stars()} best={kept.best}/></div>
      <CopyLink kept={kept}/>
      <button
        class="primary"
        disabled={not dragging.faults.is_empty()}
        on.click={navigation.drive(:kept(kept.id, kept.layout))}
      >
        "Test drive"
      </button>
    </div>
  </section>
}

view StreetFields(layout: Layout) {
  <label class="double">
    <span>"Name"</span>
    <input autocomplete="off" value={layout.name} on.change={editing.type_name(value)}/>
  </label>
  <label>
    <span>"Time of day"</span>
    <select value={layout.hour} on.change={editing.make(:set_hour(value))}>
      for hour in Hour.all { <option value={hour.name}>{hour.name}</option> }
    </select>
  </label>
  <Number course={layout.course} field={:width}/>
  <Number course={layout.course} field={:garage_height}/>
  <Number course={layout.course} field={:par}/>
}

view PipeFields(layout: Layout, at: Int) {
  live course = layout.course
  live fitting = @course.pipes[at].end
  live in_order = List.filled_by(@course.pipes.size, it => it).sorted_by(it => @course.pipes[it].x)

  <label class="half">
    <span>"Pipe"</span>
    <select value={at} on.change={editing.choose(:pipe(value))}>
      for pipe in @in_order {
        <option value={pipe}>{phrases.name(layout, :pipe(pipe))}</option>
      }
    </select>
  </label>
  <label class="half">
    <span>"End"</span>
    <select
      value={
        phrases.fittings.find_where(it => it.0 == @fitting) else panic("every fitting is listed")
      }
      on.change={editing.make(:set_fitting(at, phrases.fittings[value].0))}
    >
      for number, choice in phrases.fittings key number {
        <option value={number}>{choice.1}</option>
      }
    </select>
  </label>
  <Number course={@course} field={:place(:pipe(at))}/>
  <Number course={@course} field={:depth(at)}/>
  <Number course={@course} field={:loss(at)}/>
  <div class="buttons">
    <button disabled={@course.pipes.size >= most_pipes} on.click={editing.add_pipe(@course, at)}>
      "Add a pipe from here"
    </button>
    <button
      disabled={@course.start == at or @fitting != :hole(:open)}
      on.click={editing.make(:start_on(at))}
    >
      "Start here"
    </button>
    <button disabled={at == 0} on.click={editing.make(:remove_pipe(at))}>"Remove"</button>
  </div>
}

view ObstacleFields(layout: Layout, at: Int) {
  live course = layout.course

  <label class="double">
    <span>"Obstacle"</span>
    <select value={at} on.change={editing.choose(:obstacle(value))}>
      for other in 0..@course.obstacles.size {
        <option value={other}>{phrases.name(layout, :obstacle(other))}</option>
      }
    </select>
  </label>
  <button on.click={editing.make(:remove_obstacle(at))}>"Remove"</button>
  <Number course={@course} field={:place(:obstacle(at))}/>
  <Number course={@course} field={:obstacle_width(at)}/>
  <Number course={@course} field={:obstacle_height(at)}/>
}

view AddObstacle(layout: Layout) {
  <div class="buttons">
    for look in Look.all {
      <button
        aria-label="Add a {look.name}"
        disabled={layout.course.obstacles.size >= most_obstacles}
        on.click={editing.add_obstacle(layout, look)}
      >
        "+ {look.name}"
      </button>
    }
  </div>
}

// A value counts once it's finished, or 150 would pass through 15 on its way to being refused.
view Number(course: Course, field: Field) {
  <label>
    <span>{phrases.label(field)}" "<small>{phrases.range(field)}</small></span>
    <input
      key={field}
      type="number"
      inputmode="decimal"
      step={if field == :par { "1" } else if field is :loss(_) { "0.05" } else { "0.1" }}
      aria-label={phrases.label(field)}
      aria-description={phrases.range(field)}
      value={phrases.number(field, value_of(course, field))}
      on.change={editing.type_number(field, value)}
    />
  </label>
}
