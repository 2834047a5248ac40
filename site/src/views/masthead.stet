// The title, and the departure board from which a puzzle is chosen.
import icons { Icon }
import ../rules/service { Service, Train }
import ../state/address
import ../state/diary
import ../state/game
import ./help { HelpButton }
import ./rating { Rating }
import ./season_ticket { SeasonTicket }
import ./share { ShareButton }

pub view Masthead() {
  var shows_ticket = false

  <header class="masthead">
    <h1>"The Dinosaur Commute"</h1>
    <nav class="departures" aria-label="Trains">
      for service in Service.all { <Departure service={service}/> }
    </nav>
    <nav class="days" aria-label="Days">
      <DayLink train={game.train.days_later(-1)} label="Previous day" icon={icons.chevron_left}/>
      <button
        class="day plain"
        title="Season ticket"
        aria-haspopup="dialog"
        on.click={@shows_ticket = true}
      >
        "Day {game.train.day}" <Best train={game.train}/>
      </button>
      <DayLink train={game.train.days_later(1)} label="Next day" icon={icons.chevron_right}/>
    </nav>
    <div class="extras"><ShareButton/><HelpButton/></div>
  </header>
  if @shows_ticket { <SeasonTicket on.close={@shows_ticket = false}/> }
}

view Departure(service: Service) {
  live is_current = service == game.train.service
  live train = if @is_current { game.train } else { diary.latest(service) }

  <a href={address.of(@train)} aria-current={if @is_current { "page" }}>
    <b>{service.departs} <Best train={@train}/></b>
    <small>{service.title}</small>
  </a>
}

view DayLink(train: Train?, label: Str, icon: icons.Drawing) {
  <a href={train.map(address.of)} aria-label={label}><Icon name={icon}/></a>
}

view Best(train: Train) {
  live stars = diary.best(train)

  if @stars > 0 { <Rating class="best" stars={@stars}/> }
}
