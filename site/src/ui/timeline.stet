import icons { Icon }
import ../life/years { Reunion, oldest, youngest }
import ./desk

pub view Timeline() {
  <div class="timeline">
    if desk.play.running {
      <button class="icon primary" aria-label="Pause" on.click={desk.play.stop()}>
        <Icon name={icons.pause}/>
      </button>
    } else {
      <button class="icon primary" aria-label="Play the years" on.click={desk.play()}>
        <Icon name={icons.play}/>
      </button>
    }
    <output for="age"><small>"Age"</small>" {desk.age}"</output>
    <div class="years">
      <input
        id="age"
        type="range"
        aria-label="Age"
        min={youngest}
        max={oldest}
        value={desk.age}
        on.input={desk.go_to(value)}
      />
      <div class="stops">
        for reunion in Reunion.all {
          <button
            class="plain"
            aria-label="Age {reunion.age}: {reunion.title}"
            aria-pressed={reunion.age == desk.age}
            style.left="{F64(reunion.age - youngest) * 100.0 / F64(oldest - youngest)}%"
            on.click={desk.go_to(reunion.age)}
          >
            "{reunion.age}"
          </button>
        }
      </div>
    </div>
  </div>
}
