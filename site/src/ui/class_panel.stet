import widgets/range_slider { Range }
import ../rules/class { ClassSize, Intake, largest_class, smallest_class }
import ../rules/ranges { Feature, Percent, Span }
import ./changes
import ./desk
import ./first_year { FirstYear, year_entry }
import ./grip { Grip, grip }
import ./lost_ties
import ./size_slider

type Slide = size(ClassSize) | range(Feature, Span)

pub view ClassPanel() {
  live first_year = year_entry()
  live size = grip(Int(desk.book.class.pupils.size), on.slide: slide(:size(ClassSize(value))))

  // Every slider on the panel comes through here.
  fn slide(to: Slide) {
    // A finger on a slider leaves the focus where it is. If a typed year weren't entered first, it
    // would be as she pressed Undo, which would then take back the year and not the drag.
    @first_year.enter()
    match to {
      :size(wanted) => size_slider.slide_to(wanted)
      :range(feature, span) => changes.set_range(feature, span)
    }
  }

  class = desk.book.class

  <section class="panel" aria-label="The class">
    <h2>"The class"</h2>
    <p class="hint">"Pick any face or name to lock it, reroll it or read its story."</p>
    <label class="size">
      <span>"Class size " <b>"{class.pupils.size}"</b></span>
      <Grip grip={@size}>
        <input
          type="range"
          aria-label="Class size"
          min={smallest_class}
          max={largest_class}
          value={@size.thumb}
          on.input={@size.move_thumb(value)}
          on.change={lost_ties.report()}
        />
      </Grip>
    </label>
    <div class="segmented" role="group" aria-label="Intake">
      for intake in Intake.all {
        <button aria-pressed={intake == class.intake} on.click={changes.set_intake(intake)}>
          {intake.label}
        </button>
      }
    </div>
    <h3>"Range of features"</h3>
    for feature in Feature.all {
      <FeatureRange
        feature={feature}
        span={class.ranges.of(feature)}
        on.slide={slide(:range(feature, value))}
      />
    }
    <div class="school">
      <label>
        "School"
        <input maxlength="40" value={desk.book.school} on.input={changes.set_school(value)}/>
      </label>
      <FirstYear entry={@first_year}/>
    </div>
  </section>
}

view FeatureRange(feature: Feature, span: Span, on.slide: Span) {
  var range = Range { low: span.low, high: span.high }
  live ends = grip(span, on.slide: on.slide(value))

  // Undo and other tabs change the span without touching the slider, and a scroll puts it back.
  task follow_span {
    restart on @ends.thumb

    @range = Range { low: @ends.thumb.low, high: @ends.thumb.high }
  }

  <div class="feature">
    <p><small>{feature.least}</small><span>{feature.label}</span><small>{feature.most}</small></p>
    <Grip grip={@ends}>
      <range_slider.Slider
        aria-label={feature.label}
        low_label="{feature.label}, from"
        high_label="{feature.label}, to"
        step={5}
        value={edit @range}
        on.input={@ends.move_thumb(Span { low: Percent(@range.low), high: Percent(@range.high) })}
      />
    </Grip>
  </div>
}
