import widgets/range_slider { Range }
import ../rules/class { ClassSize, Intake, largest_class, smallest_class }
import ../rules/ranges { Feature, Percent, Span }
import ../yearbook { Year }
import ./desk
import ./grip { Grip, grip }

pub view ClassPanel() {
  live size = grip(Int(desk.book.class.pupils.size), on.slide: desk.resize(ClassSize(value)))

  class = desk.book.class

  <section class="panel" aria-label="The class">
    <h2>"The class"</h2>
    <p class="hint">"Pick any face or name to lock it, reroll it or read its story."</p>
    <label class="size">
      <span>"Class size " <b>"{class.pupils.size}"</b></span>
      <Grip grip={@size}>
        <input
          type="range"
          aria-label="Class size"
          min={smallest_class}
          max={largest_class}
          value={@size.thumb}
          on.input={@size.move_thumb(value)}
          on.change={desk.report_lost_ties()}
        />
      </Grip>
    </label>
    <div class="segmented" role="group" aria-label="Intake">
      for intake in Intake.all {
        <button aria-pressed={intake == class.intake} on.click={desk.set_intake(intake)}>
          {intake.label}
        </button>
      }
    </div>
    <h3>"Range of features"</h3>
    for feature in Feature.all {
      <FeatureRange feature={feature} span={class.ranges.of(feature)}/>
    }
    <div class="school">
      <label>
        "School" <input maxlength="40" value={desk.book.school} on.input={desk.set_school(value)}/>
      </label>
      <FirstYear/>
    </div>
  </section>
}

view FirstYear() {
  var draft = "{desk.book.first_year}"
  var is_refused = false
  live first_year = desk.book.first_year

  // Undo, a file and other tabs change the year from outside the field.
  task follow_year {
    restart on @first_year

    @draft = "{@first_year}"
    @is_refused = false
  }

  fn set_year() {
    year = Year.of(@draft.trim().to_int() else 0)
    @is_refused = year is none
    if year is some(first) { desk.set_first_year(first) }
    @draft = "{@first_year}"
  }

  <label>
    "First year"
    <input
      inputmode="numeric"
      value={edit @draft}
      on.input={@is_refused = false}
      on.change={set_year()}
    />
  </label>
  if @is_refused {
    <p class="danger" role="alert">"Give the year in full, such as 1954."</p>
  }
}

view FeatureRange(feature: Feature, span: Span) {
  var range = Range { low: span.low, high: span.high }
  live ends = grip(span, on.slide: desk.set_range(feature, value))

  // Undo and other tabs change the span without touching the slider, and a scroll puts it back.
  task follow_span {
    restart on @ends.thumb

    @range = Range { low: @ends.thumb.low, high: @ends.thumb.high }
  }

  <div class="feature">
    <p><small>{feature.least}</small><span>{feature.label}</span><small>{feature.most}</small></p>
    <Grip grip={@ends}>
      <range_slider.Slider
        aria-label={feature.label}
        low_label="{feature.label}, from"
        high_label="{feature.label}, to"
        step={5}
        value={edit @range}
        on.input={@ends.move_thumb(Span { low: Percent(@range.low), high: Percent(@range.high) })}
      />
    </Grip>
  </div>
}
