// A table of ten days by five trains, which shows how far each puzzle has got, and opens it.
import fields
import icons { Icon }
import router
import extra/data_table
import widgets/dialog
import ../rules/season
import ../rules/service { Day, Service, Train }
import ../state/address
import ../state/diary
import ../state/game
import ../words
import ./rating { Rating }

pub data Row { day: Day }
pub Row is fields.Fields

pub view SeasonTicket(on.close) {
  var shown = game.train.day
  live days = season.page_of(@shown)
  live (first, last) = (@days[0], @days[@days.size - 1])
  live (before, after) = (Day.of(@first - 1), @last.checked_add(1))

  <dialog.Dialog class="season-ticket" aria-labelledby="season-ticket" on.close={on.close()}>
    <header>
      <h2 id="season-ticket">"Season ticket"</h2>
      <p class="total">"{words.rating(diary.total_stars())} in all"</p>
      <button class="ghost icon" aria-label="Close" on.click={on.close()}>
        <Icon name={icons.x}/>
      </button>
    </header>
    // A button that's really disabled would drop the focus, and keys would reach the game behind.
    <nav aria-label="Pages">
      <button
        class="ghost icon"
        aria-label="Earlier days"
        aria-disabled={@before is none}
        on.click={@shown = @before else return}
      >
        <Icon name={icons.chevron_left}/>
      </button>
      <p role="status">"Days {@first} to {@last}"</p>
      <button
        class="ghost icon"
        aria-label="Later days"
        aria-disabled={@after is none}
        on.click={@shown = @after else return}
      >
        <Icon name={icons.chevron_right}/>
      </button>
    </nav>
    <Entries days={@days} on.choose={on.close()}/>
    <DayField on.choose={on.close()}/>
  </dialog.Dialog>
}

view Entries(days: List<Day>, on.choose) {
  live columns = [data_table.column("day", "Day", sortable: false)] + Service.all.map(service => {
    data_table.column(service.name, service.title, sortable: false, has_data: false)
  })

  live table = data_table.table(days.map(day => Row { day }), row => "{row.day}", @columns)

  <data_table.Table table={@table} label="Puzzles" cards={false} class="entries">
    view cell(row, field) {
      if Service.from_name(field) is some(service) {
        <Entry train={Train { service, day: row.day }} on.choose={on.choose()}/>
      } else {
        "{row.day}"
      }
    }
  </data_table.Table>
}

view Entry(train: Train, on.choose) {
  live stars = diary.best(train)
  live is_begun = diary.work_on(train).seats.any(it => it is not none)

  <a
    href={address.of(train)}
    aria-label="{train.service.title}, day {train.day}: {words.progress(@stars, @is_begun)}"
    aria-current={if train == game.train { "page" }}
    on.click={on.choose()}
  >
    if @stars > 0 { <Rating stars={@stars}/> } else if @is_begun { "Begun" } else { "–" }
  </a>
}

view DayField(on.choose) {
  var typed = ""
  var is_refused = false

  fn go() {
    day = season.read_day(@typed) else {
      @is_refused = true
      return
    }

    if day != game.train.day { router.push(address.of(Train { ..game.train, day })) }
    on.choose()
  }

  <form on.submit={go()}>
    <label for="typed-day">"Go to day"</label>
    <input
      id="typed-day"
      inputmode="numeric"
      autocomplete="off"
      aria-invalid={@is_refused}
      value={edit @typed}
      on.input={@is_refused = false}
    />
    <button>"Go"</button>
    if @is_refused {
      <p class="danger" role="alert">"That isn't a day. Type a whole number, from 1 up."</p>
    }
  </form>
}
