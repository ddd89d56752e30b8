import icons { Icon }
import ../life/years { Reunion, oldest, youngest }
import ./grip { Grip, grip }
import ./year

pub view Timeline() {
  live age = grip(year.age, on.slide: year.go_to(value))

  <div class="timeline">
    <button
      class="icon primary"
      aria-label={if year.play.running { "Pause" } else { "Play the years" }}
      on.click={if year.play.running { year.play.stop() } else { year.play() }}
    >
      <Icon name={if year.play.running { icons.pause } else { icons.play }}/>
    </button>
    <output for="age"><small>"Age"</small>" {year.age}"</output>
    <div class="years">
      <Grip grip={@age}>
        <input
          id="age"
          type="range"
          aria-label="Age"
          min={youngest}
          max={oldest}
          value={@age.thumb}
          on.input={@age.move_thumb(value)}
        />
      </Grip>
      <div class="stops">
        for reunion in Reunion.all {
          <button
            class="plain"
            aria-label="Age {reunion.age}: {reunion.title}"
            aria-pressed={reunion.age == year.age}
            style.left="{F64(reunion.age - youngest) * 100.0 / F64(oldest - youngest)}%"
            on.click={year.go_to(reunion.age)}
          >
            "{reunion.age}"
          </button>
        }
      </div>
    </div>
  </div>
}
