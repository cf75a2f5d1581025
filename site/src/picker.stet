// The dialog in which to choose an attic.
import icons { Icon }
import widgets/dialog
import ./address
import ./level { Level, StopIndex }
import ./saves
import ./tour
import ./weather { Weather }

pub view Picker(on.close) {
  live unfinished = saves.unfinished()

  <dialog.Dialog class="light sheet-of-paper" aria-label="Choose an attic" on.close={on.close()}>
    <header>
      <h2>"Choose an attic"</h2>
      <button class="ghost icon" aria-label="Close" on.click={on.close()}>
        <Icon name={icons.x}/>
      </button>
    </header>
    <div class="street">
      for index in 0..tour.stops.size {
        <StopButton
          index={index}
          on.click={
            address.open(:tour(index))
            on.close()
          }
        />
      }
    </div>
    <h3>"Or let new weather in"</h3>
    <div class="weathers">
      for weather in Weather.all {
        <button
          aria-label={weather.title}
          on.click={
            address.open_fresh(weather)
            on.close()
          }
        >
          {weather.title}
          <small>"{weather.side} × {weather.side}, {weather.leaks} leaks"</small>
        </button>
      }
    </div>
    <button
      class="primary"
      on.click={
        address.open_todays()
        on.close()
      }
    >
      <Icon name={icons.cloud_rain}/>
      "Today's shower"
    </button>
    if not @unfinished.is_empty() {
      <h3>"Unfinished"</h3>
      <div class="unfinished">
        for level in @unfinished key level.id() {
          <button
            on.click={
              address.open(level)
              on.close()
            }
          >
            "{level.title()} {level.caption()}"
          </button>
        }
      </div>
    }
  </dialog.Dialog>
}

// The lamp is lit in each house whose attic has ever been solved.
view StopButton(index: StopIndex, ...button) {
  live stop = tour.stops[index]
  live is_lit = saves.work(:tour(index)).is_lit

  <button
    class="stop plain"
    class.lit={@is_lit}
    aria-label="{index + 1}. {@stop.title}{if @is_lit { ", solved" } else { "" }}"
    aria-current={address.level == Level.tour(index)}
    ...
  >
    <svg viewBox="0 0 64 46" aria-hidden="true">
      <path d="M9 45V23H2L32 2l12 8.4V5h7v10.3L62 23h-7v22z"/>
      <circle cx="32" cy="27" r="12"/>
      <text x="32" y="32">{index + 1}</text>
    </svg>
    {@stop.title}
    <small>
      "{@stop.answer.grid.rows} × {@stop.answer.grid.columns}" if @is_lit { ", solved" }
    </small>
  </button>
}
