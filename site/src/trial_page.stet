// The heading and the links that go above each of a trial's screens.
import ../../src/trials { Stage, Summary }

pub table Section | label: Str {
  overview        | "Overview"
  results         | "Results"
  key             | "Key"
  beetles         | "Beetles"
  volunteers      | "Volunteers"
}

pub view TrialPage(trial: Summary, section: Section, children: view()) {
  <title>"{section.label} · {trial.details.title}"</title>
  <main class="flow">
    <header>
      <hgroup>
        <h1>{trial.details.title}</h1>
        <p>"A key by {trial.author}"</p>
      </hgroup>
      <StageBadge stage={trial.stage}/>
    </header>
    <nav class="sections screen-only" aria-label="This trial">
      for item in sections_for(trial) {
        <a href={address(trial.id, item)} aria-current={if item == section { "page" }}>
          {item.label}
        </a>
      }
    </nav>
    children()
  </main>
}

pub view StageBadge(stage: Stage) {
  match stage {
    :draft => <span class="badge">"Draft"</span>
    :testing => <span class="badge warning">"Testing"</span>
    :closed => <span class="badge success">"Closed"</span>
  }
}

fn sections_for(trial: Summary) -> List<Section> {
  Section.all.filter(section => is_offered(section, trial.is_author, trial.stage))
}

table is_offered(section: Section, is_author: Bool, stage: Stage) -> Bool {
  :overview | _     | _                   => true
  :results  | _     | :closed             => true
  :results  | _     | _                   => false
  :key      | _     | :testing or :closed => true
  _         | true  | _                   => true
  _         | false | _                   => false
}

fn address(id: Str, section: Section) -> Href {
  if section is :overview { "/trials/{id}" } else { "/trials/{id}/{section.name}" }
}
