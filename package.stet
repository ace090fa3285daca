stet 56 sha384:658c0ceddce032c2ec93ad0d6c2df790ca35b82e3f3ce2910de0543e517042ed50e513aa28f6096ac7d51be6bb79e9c1

// The sites that the page may load from or send to. It checks each address against this as it runs (stet doc NEEDS, Pages).
limits site
  may connect to self

  // A spelling never changes a result. The file that knows it may be asked only for these, none of
  // which gives it away, so add nothing here that returns a name or passes one to a handler.
  only site/src/spelled may use site/src/spelled.stet except site/src/spelled.Picker, site/src/spelled.Name, site/src/spelled.Names, site/src/spelled.Choices, site/src/spelled.Because, site/src/spelled.Objection, site/src/spelled.Slip, site/src/spelled.GridCell, site/src/spelled.PianoKey, site/src/spelled.StaffNotes, site/src/spelled.copy_table

  // That file can't reach the state or the other views, and they can't look it up in the storage.
  only site/src/app, site/src/state/, site/src/views/ may use site/src/state/, site/src/views/
  only site/src/spelled, site/src/state/saved may use Storage

ui site/
