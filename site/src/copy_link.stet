// The button that copies a show's link.
import browser
import widgets/dialog
import ./rules/keepsake { Keepsake }
import ./rules/link { link_to }

// A test's clipboard never refuses, so it's behind a port that a test can fake.
pub port Copier {
  write(text: Str) within 10s -> copied | refused
}

pub data BrowserCopier {}

pub BrowserCopier is Copier {
  fn write(self, text: Str) -> Copier.write {
    if await Clipboard.write(text) { :copied } else { :refused }
  }
}

pub view CopyLinkButton(keepsake: Keepsake) {
  var is_copied = false

  // It's the link that the browser wouldn't copy.
  var uncopied: Text? = none

  action copy_link() {
    restart if running

    link = "{window.origin}{window.location.pathname}#{link_to(keepsake)}"
    @is_copied = await Copier.write(link) is :copied
    if not @is_copied { @uncopied = link }
    await sleep(3s)
    @is_copied = false
  }

  <button class="small" on.click={copy_link()}>"Copy link"</button>
  <small class="muted" role="status">
    if @is_copied { "Copied" }
  </small>
  if @uncopied is some(link) {
    <dialog.Dialog aria-label="Copy the link" on.close={@uncopied = none}>
      <form on.submit={@uncopied = none}>
        <label>
          "The browser wouldn't copy the link, so copy it from here."
          <input readonly autofocus value={link} on.mount={element.select()}/>
        </label>
        <footer><button class="primary">"Done"</button></footer>
      </form>
    </dialog.Dialog>
  }
}
