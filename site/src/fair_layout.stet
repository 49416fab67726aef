// The heading and the links that go around each of a fair's screens.
import icons { Icon }
import router
import ../../src/fairs
import ../../src/lists
import ./layout { Shell }
import ./progress
import ./words

pub view FairLayout(fair_id: Text, children: view()) at "/fairs/{fair_id}" in Shell {
  live fair = await Server.fairs.one(fair_id)
  live checklists = await Server.lists.all(fair_id)
  live tasks_left = @checklists.filter(it => it.person.is_me).sum(progress.left)

  <title>{@fair.details.name}</title>
  <div class="fair-head">
    <div>
      <h1>{@fair.details.name}</h1>
      <p class="muted">
        {words.full_time(@fair.details.opens)}
        if not @fair.details.place.is_blank() { " · {@fair.details.place}" }
      </p>
      <nav aria-label="This fair">
        <SectionLink section="" href="/fairs/{fair_id}">
          <Icon name={icons.chart_no_axes_column_increasing}/>"Outlook"
        </SectionLink>
        <SectionLink section="arrangements" href="/fairs/{fair_id}/arrangements">
          <Icon name={icons.tent}/>"Arrangements"
        </SectionLink>
        <SectionLink section="list" href="/fairs/{fair_id}/list">
          <Icon name={icons.list_checks}/>"My list"
          if @tasks_left > 0 { <span class="count">"{@tasks_left}"</span> }
        </SectionLink>
        <SectionLink section="crew" href="/fairs/{fair_id}/crew">
          <Icon name={icons.users}/>"Crew"
        </SectionLink>
        if @fair.is_organizer {
          <SectionLink section="settings" href="/fairs/{fair_id}/settings">
            <Icon name={icons.settings}/>"Settings"
          </SectionLink>
        }
      </nav>
    </div>
  </div>
  <main class="flow">children()</main>
}

// `section` is the part of the address that follows the fair's id.
view SectionLink(section: Str, children: view(), ...a) {
  live is_current = (router.segments().get(2) else "") == section

  <a aria-current={if @is_current { "page" }} ...>
    children()
  </a>
}
