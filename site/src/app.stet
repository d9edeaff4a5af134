import widgets/dialog
import ./views/candidates { Candidates }
import ./views/masthead { Masthead }
import ./views/story_form { SamplePicker, StoryForm }

view Page() {
  <Masthead/>
  <main class="desk">
    <SamplePicker/>
    <StoryForm/>
    <section class="results" aria-label="Results"><Candidates/></section>
  </main>
  <dialog.ConfirmDialog/>
}
