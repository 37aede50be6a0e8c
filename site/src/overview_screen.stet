// The first screen. It shows writers and producers how far the recording has got and who needs more
// sessions, and shows an actor their own sessions.
import avatar { Avatar }
import locale
import ../../share/lengths { limit_text }
import ../../src/account
import ../../src/overview { Standing, Tally }
import ../../src/sessions { Summary }
import ./actor_forms { AddActorDialog }
import ./layout { Shell }
import ./meter { Bar, BarKey }
import ./session_list { SessionList }
import ./sessions_screen { OwnSessions }
import ./tally { TallyStats, total }

const next_session_count = 3

view HomeScreen() at "/" in Shell {
  live me = await Server.account.me()
  live standings = await Server.overview.standings()
  live upcoming = await Server.sessions.upcoming()

  if @standings is some(cast) {
    <Overview cast={cast} upcoming={@upcoming} may_add={@me.allowed.has(:keep_cast)}/>
  } else {
    <OwnSessions upcoming={@upcoming}/>
  }
}

view Overview(cast: List<Standing>, upcoming: List<Summary>, may_add: Bool) {
  var is_adding = false

  <title>"Overview"</title>
  <header>
    <hgroup>
      <h1>"Overview"</h1><p>"Where the recording stands, as the script reads now."</p>
    </hgroup>
    if may_add {
      <button class="primary" on.click={@is_adding = true}>"Add an actor"</button>
    }
  </header>
  if cast.is_empty() {
    <p class="empty">
      "It all starts with the cast. Once a producer has added an actor, writers can enter their lines, and each session that's booked fills itself."
    </p>
  } else {
    <TallyStats tally={whole_tally(cast)}/>
    <section>
      <header><h2>"Cast"</h2><BarKey/></header>
      <div class="cast">
        for standing in cast { <ActorCard standing={standing}/> }
      </div>
    </section>
    <section>
      <header><h2>"Next sessions"</h2><a href="/sessions">"All sessions"</a></header>
      <SessionList
        summaries={upcoming[..min(upcoming.size, next_session_count)]}
        empty="No sessions are booked."
      />
    </section>
  }
  if @is_adding { <AddActorDialog on.close={@is_adding = false}/> }
}

fn whole_tally(cast: [Standing]) -> Tally {
  Tally {
    recorded: cast.sum(it => it.tally.recorded),
    planned: cast.sum(it => it.tally.planned),
    wont_fit: cast.sum(it => it.tally.wont_fit),
    retakes: cast.sum(it => it.tally.retakes),
  }
}

view ActorCard(standing: Standing) {
  live counts = standing.tally

  <a class="card stack actor" href="/cast/{standing.id}">
    <div class="row">
      <Avatar name={standing.profile.name}/>
      <div>
        <h3>{standing.profile.name}</h3>
        <small class="muted">{limit_text(standing.profile.shouting_limit)}</small>
      </div>
    </div>
    <Bar done={@counts.recorded} planned={@counts.planned} whole={total(@counts)}/>
    <p class="counts">
      "{@counts.recorded} of {total(@counts)} recorded · {@counts.planned} planned"
    </p>
    <p class="row">
      <small class="muted next">
        if standing.next_session is some(starts) {
          "Next on {locale.moment_date(starts, :month_and_day)}"
        } else {
          "No session booked"
        }
      </small>
      <span class="end row">
        if @counts.retakes > 0 {
          <span class="badge primary">{@counts.retakes.with_noun("retake", "retakes")}</span>
        }
        if @counts.wont_fit > 0 {
          <span class="badge danger">"{@counts.wont_fit} won't fit"</span>
        }
      </span>
    </p>
  </a>
}
