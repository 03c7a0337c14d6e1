// The tab on which the log is read through, signed and printed.
import icons { Icon }
import ./form_parts { OpenButton }
import ./log_files { FileButtons }
import ./log_sheet { LogSheet }
import ./signing { SigningPanel }

pub view LogTab() {
  <div class="with-sidebar sidebar-first">
    <LogSheet/>
    <aside>
      <SigningPanel/>
      <section class="panel">
        <OpenButton form={:details} icon={icons.pencil}>"Details and remarks"</OpenButton>
        <button on.click={Window.print()}>
          <Icon name={icons.printer}/>"Print or save as PDF"
        </button>
        <FileButtons/>
      </section>
    </aside>
  </div>
}
