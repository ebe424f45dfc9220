// A student's first screen, with their points and the problems that they can try.
import icons { Icon }
import ../../share/topics
import ../../src/catalog { Catalog, Entry, PostedFamily }
import ./parts { TopicBadge, points_text }
import ./shell { Shell }

view PracticeScreen(edit search: Text = "", edit unfinished: Bool = false) at "/practice" in Shell {
  live mine = await Server.catalog.mine()
  live shown = @mine.families
    .map(family => narrowed(family, @search, @unfinished))
    .filter(family => not family.entries.is_empty())

  <title>"Practice"</title>
  <header>
    <hgroup>
      <h1>"Practice"</h1>
      <p>"Solve a problem to earn its points and unlock its solution."</p>
    </hgroup>
  </header>
  <Totals mine={@mine}/>
  if @mine.families.is_empty() {
    <p class="empty">"Your teachers haven't posted any problems yet."</p>
  } else {
    <div class="row filters">
      <input
        class="search"
        type="search"
        aria-label="Search"
        placeholder="Search titles and topics"
        value={edit @search}
      />
      <label>
        <input type="checkbox" role="switch" checked={edit @unfinished}/>"Only unfinished"
      </label>
    </div>
    if @shown.is_empty() { <p class="empty">"No problem matches that."</p> }
    <div class="cards">
      for family in @shown { <FamilyCard family={family}/> }
    </div>
  }
}

fn is_unfinished(entry: Entry) -> Bool { entry.progress is :untried | :trying }

fn narrowed(family: PostedFamily, search: Str, only_unfinished: Bool) -> PostedFamily {
  wanted = topics.Search(search, family.topic)
  entries = family.entries
    .filter(entry => is_unfinished(entry) or not only_unfinished)
    .filter(entry => wanted.finds("{entry.title} {family.name}"))

  PostedFamily { ..family, entries }
}

view Totals(mine: Catalog) {
  live unfinished = mine.families.flat_map(family => family.entries.filter(is_unfinished))

  <dl class="stats">
    <div><dt>"Your points"</dt><dd>"{mine.score.points}"</dd></div>
    <div><dt>"Problems solved"</dt><dd>"{mine.score.solved}"</dd></div>
    <div><dt>"Points still to earn"</dt><dd>"{@unfinished.sum(entry => entry.points)}"</dd></div>
    <div>
      <dt>"Families seen"</dt>
      <dd>"{mine.families.count(family => family.is_seen)} of {mine.families.size}"</dd>
    </div>
  </dl>
}

view FamilyCard(family: PostedFamily) {
  <article class="card stack family">
    <header><h2>{family.name}</h2><TopicBadge topic={family.topic}/></header>
    <ul class="problem-links">
      for entry in family.entries { <EntryRow entry={entry}/> }
    </ul>
    if family.is_seen {
      <footer><Icon name={icons.eye}/>"You've seen a solution in this family."</footer>
    }
  </article>
}

view EntryRow(entry: Entry) {
  <li>
    match entry.progress {
      :untried => <Icon name={icons.circle} class="muted"/>
      :trying => <Icon name={icons.circle_dot_dashed} class="warning"/>
      :solved(_) => <Icon name={icons.circle_check} class="success"/>
      :gave_up => <Icon name={icons.flag} class="muted"/>
    }
    <a href="/practice/{entry.id}">{entry.title}</a>
    match entry.progress {
      :untried => <small class="muted">{points_text(entry.points)}</small>
      :trying => <small class="muted">"Started · {points_text(entry.points)}"</small>
      :solved(points) => <small class="success">"Earned {points}"</small>
      :gave_up => <small class="muted">"Gave up"</small>
    }
  </li>
}
