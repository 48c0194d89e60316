import widgets/dialog
import widgets/tabs
import ./archive
import ./damage
import ./keys
import ./rules/shelf
import ./screens { Screen }
import ./views/clicks { Shield }
import ./views/coach { Coach }
import ./views/debrief { Debrief }
import ./views/guide { Guide }
import ./views/record { Record }
import ./views/slice_picker { SlicePicker }
import ./views/stage { Stage }

// A notebook is never erased unless the student has agreed to it.
claim before archive.erase() { dialog.confirm returned true }
claim never uses shelf.Shelf.erase except [archive.erase]

view Page() {
  <div class="lab dark" on.keydown={if screens.current == :bench { keys.press(event) }}>
    <header id="top" class="masthead" on.keydown={keys.keep_arrows(event)}>
      <h1><img src="/icon.svg" alt="" width="28" height="28"/>"Ice Fabric Lab"</h1>
      <tabs.Tabs
        id="screens"
        aria-label="Screens"
        items={Screen.all}
        selected={screens.current}
        on.select={screens.open(value)}
      >
        view label(screen) { {screen.label} }
      </tabs.Tabs>
      <SlicePicker/>
    </header>
    <main>
      if damage.has_left_out_readings {
        <div class="alert warning" role="alert">
          "Some of your saved readings couldn't be read, so they've been left out."
        </div>
      }
      <tabs.Panel id="screens">
        match screens.current {
          :bench => <div class="workbench"><Stage/><Coach/><Record/></div>
          :debrief => <Debrief/>
          :guide => <Guide/>
        }
      </tabs.Panel>
    </main>
    if archive.is_unsaved {
      <div class="alert warning unsaved" role="alert">
        "Your latest readings aren't saved on this device. Download them from the debrief before you leave."
      </div>
    }
    // The question is asked over the slice, and its buttons' clicks aren't heard out here.
    <div on.pointerup={clicks.shield_spot(event)}><dialog.ConfirmDialog/></div>
    <Shield/>
  </div>
}
