// The teachers' view of every family, with its problems.
import icons { Icon }
import router
import text_search
import ../../share/topics
import ../../src/families { ListedFamily }
import ../../src/samples
import ./family_forms { NewFamilyDialog }
import ./parts { ProblemLinks, TopicBadge }
import ./problem_drafts { StrandedDrafts }
import ./shell { Shell }

view FamiliesScreen(edit search: Text = "") at "/families" in Shell {
  live listed = await Server.families.list()
  live shown = @listed.filter(family => matches(family, @search))
  var is_adding = false

  <title>"Families"</title>
  <header>
    <hgroup>
      <h1>"Families"</h1>
      <p>"A family's problems are so alike that one solution gives the others away."</p>
    </hgroup>
    <button class="primary" on.click={@is_adding = true}>
      <Icon name={icons.plus}/>"New family"
    </button>
  </header>
  <StrandedDrafts listed={@listed}/>
  if @listed.is_empty() {
    <div class="empty">
      <Icon name={icons.shapes}/>
      <p>"There are no families yet."</p>
      <button on.click={await Server.samples.load()}>"Add some sample problems"</button>
    </div>
  } else {
    <input
      class="search"
      type="search"
      aria-label="Search"
      placeholder="Search"
      value={edit @search}
    />
    if @shown.is_empty() { <p class="empty">"No family matches that."</p> }
    <div class="cards">
      for family in @shown { <FamilyCard family={family}/> }
    </div>
  }
  if @is_adding {
    <NewFamilyDialog on.add={router.push("/families/{value}")} on.close={@is_adding = false}/>
  }
}

fn matches(family: ListedFamily, search: Str) -> Bool {
  topics.Search(search, family.details.topic).finds(family.details.name)
    or family.problems.any(problem => text_search.contains(problem.title, search))
}

view FamilyCard(family: ListedFamily) {
  <article class="card stack family">
    <header>
      <h2><a href="/families/{family.id}">{family.details.name}</a></h2>
      <TopicBadge topic={family.details.topic}/>
    </header>
    <ProblemLinks problems={family.problems}/>
  </article>
}
