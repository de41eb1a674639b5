// The plant, and a clock that runs it through the night.
import icons { Icon }
import ./design { Design }
import ./night { Minute }
import ./pipework { Pipework, picture_height }
import ./presses { Button }
import ./scenery { Scenery }
import ./verdict { is_accepted }

pub view Plant(design: Design) {
  var minute: Minute = 0
  var is_playing = false

  task play {
    run while @is_playing

    if @minute == night.length { @minute = 0 }
    while @minute < night.length {
      await sleep(30ms)
      @minute = min(@minute + 2, night.length)
    }

    @is_playing = false
  }

  <section class="chapter">
    <header>
      <hgroup>
        <h2>"Through the night"</h2>
        <p>{night.outlook(design)}</p>
      </hgroup>
      <div class="clock">
        <Button
          is_disabled={not is_accepted(design) and not @is_playing}
          on.click={@is_playing = not @is_playing}
        >
          if @is_playing {
            <Icon name={icons.pause}/> "Pause"
          } else {
            <Icon name={icons.play}/> "Run the night"
          }
        </Button>
        <input
          type="range"
          aria-label="Time of night"
          aria-valuetext={night.clock(@minute)}
          min="0"
          max={night.length}
          value={edit @minute}
          on.input={@is_playing = false}
        />
        <time>{night.clock(@minute)}</time>
      </div>
    </header>
    <div class="scene" tabindex="0" role="group" aria-label="The plant">
      <svg viewBox="0 0 1200 {picture_height(design)}">
        <Scenery minute={@minute} is_lit={night.is_running(design, @minute)}/>
        <Pipework design={design} minute={@minute}/>
      </svg>
    </div>
    <p class="muted narrow-only">"Scroll the picture sideways to reach the hot tank."</p>
  </section>
}
