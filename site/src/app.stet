import widgets/dialog
import widgets/tabs
import widgets/toasts
import widgets/tooltips
import ./browsing { Panel }
import ./views/allowances_form { AllowancesForm }
import ./views/candidates { Candidates }
import ./views/masthead { Masthead }
import ./views/method { Method }
import ./views/registers { Registers }
import ./views/story_form { StoryForm }
import ./views/timeline { Timeline }

table Form   | label: Str {
  story      | "The family’s story"
  allowances | "Spellings and ages"
}

view Page() {
  <Masthead/>
  <main class="desk">
    <Forms/>
    <Results/>
  </main>
  <dialog.ConfirmDialog/>
  <toasts.ToastList/>
  <tooltips.Tooltips/>
}

view Forms() {
  var form = Form.story

  <section class="forms" aria-label="What to search for">
    <tabs.Tabs
      id="forms"
      aria-label="Forms"
      items={Form.all}
      selected={@form}
      on.select={@form = value}
    >
      view label(form) { {form.label} }
    </tabs.Tabs>
    <tabs.Panel id="forms">
      match @form {
        :story => <StoryForm/>
        :allowances => <AllowancesForm/>
      }
    </tabs.Panel>
  </section>
}

view Results() {
  <section class="results" aria-label="Results">
    <tabs.Tabs
      id="results"
      aria-label="Results"
      items={Panel.all}
      selected={browsing.panel}
      on.select={browsing.show(value)}
    >
      view label(panel) { {panel.label} }
    </tabs.Tabs>
    <tabs.Panel id="results" class="results">
      if browsing.panel != :method { <Timeline/> }
      match browsing.panel {
        :candidates => <Candidates/>
        :registers => <Registers/>
        :method => <Method/>
      }
    </tabs.Panel>
  </section>
}
