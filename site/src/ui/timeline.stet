import icons { Icon }
import ../life/years { Reunion, oldest, youngest }
import ./age
import ./grip { Grip, grip }

pub view Timeline() {
  live slider = grip(age.showing, on.slide: age.go_to(value))

  <div class="timeline">
    <button
      class="icon primary"
      aria-label={if age.play.running { "Pause" } else { "Play the years" }}
      on.click={if age.play.running { age.play.stop() } else { age.play() }}
    >
      <Icon name={if age.play.running { icons.pause } else { icons.play }}/>
    </button>
    <output for="age"><small>"Age"</small>" {age.showing}"</output>
    <div class="years">
      <Grip grip={@slider}>
        <input
          id="age"
          type="range"
          aria-label="Age"
          min={youngest}
          max={oldest}
          value={@slider.thumb}
          on.input={@slider.move_thumb(value)}
        />
      </Grip>
      <div class="stops">
        for reunion in Reunion.all {
          <button
            class="plain"
            aria-label="Age {reunion.age}: {reunion.title}"
            aria-pressed={reunion.age == age.showing}
            style.left="{F64(reunion.age - youngest) * 100.0 / F64(oldest - youngest)}%"
            on.click={age.go_to(reunion.age)}
          >
            "{reunion.age}"
          </button>
        }
      </div>
    </div>
  </div>
}
