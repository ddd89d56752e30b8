import icons { Icon }
import ../life/years { Reunion, oldest, youngest }
import ./year

pub view Timeline() {
  <div class="timeline">
    if year.play.running {
      <button class="icon primary" aria-label="Pause" on.click={year.play.stop()}>
        <Icon name={icons.pause}/>
      </button>
    } else {
      <button class="icon primary" aria-label="Play the years" on.click={year.play()}>
        <Icon name={icons.play}/>
      </button>
    }
    <output for="age"><small>"Age"</small>" {year.age}"</output>
    <div class="years">
      <input
        id="age"
        type="range"
        aria-label="Age"
        min={youngest}
        max={oldest}
        value={year.age}
        on.input={year.go_to(value)}
      />
      <div class="stops">
        for reunion in Reunion.all {
          <button
            class="plain"
            aria-label="Age {reunion.age}: {reunion.title}"
            aria-pressed={reunion.age == year.age}
            style.left="{F64(reunion.age - youngest) * 100.0 / F64(oldest - youngest)}%"
            on.click={year.go_to(reunion.age)}
          >
            "{reunion.age}"
          </button>
        }
      </div>
    </div>
  </div>
}
