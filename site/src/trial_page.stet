// The heading and the links that go above each of a trial's screens.
import ../../src/trials { Summary }

pub table Section | label: Str {
  overview        | "Overview"
  key             | "Key"
  beetles         | "Beetles"
  volunteers      | "Volunteers"
}

pub view TrialPage(trial: Summary, section: Section, children: view()) {
  <title>"{section.label} · {trial.details.title}"</title>
  <main class="flow">
    <header>
      <hgroup>
        <h1>{trial.details.title}</h1>
        <p>"A key by {trial.author}"</p>
      </hgroup>
    </header>
    <nav class="sections" aria-label="This trial">
      for item in sections_for(trial) {
        <a href={address(trial.id, item)} aria-current={if item == section { "page" }}>
          {item.label}
        </a>
      }
    </nav>
    children()
  </main>
}

fn sections_for(trial: Summary) -> List<Section> {
  if trial.is_author { Section.all } else { [:overview] }
}

fn address(id: Str, section: Section) -> Href {
  if section is :overview { "/trials/{id}" } else { "/trials/{id}/{section.name}" }
}
