import widgets/dialog
import widgets/tabs
import widgets/toasts
import ./views/allowances_form { AllowancesForm }
import ./views/candidates { Candidates }
import ./views/masthead { Masthead }
import ./views/story_form { StoryForm }

table Form   | label: Str {
  story      | "The family’s story"
  allowances | "Spellings and ages"
}

view Page() {
  <Masthead/>
  <main class="desk">
    <Forms/>
    <section class="results" aria-label="Results"><Candidates/></section>
  </main>
  <dialog.ConfirmDialog/>
  <toasts.ToastList/>
}

view Forms() {
  var form = Form.story

  <section class="forms" aria-label="What to search for">
    <tabs.Tabs
      id="forms"
      aria-label="Forms"
      items={Form.all}
      selected={@form}
      on.select={@form = value}
    >
      view label(form) { {form.label} }
    </tabs.Tabs>
    <tabs.Panel id="forms">
      match @form {
        :story => <StoryForm/>
        :allowances => <AllowancesForm/>
      }
    </tabs.Panel>
  </section>
}
