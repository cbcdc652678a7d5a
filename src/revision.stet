// A curator's draft of the next edition. It lives in their session, and nobody else sees it.
import ./catalog { Catalog }
import ./definition { Definition }
import ./preview
import ./units { System }

pub type Change = enter(name: Text, definition: Definition) | remove(name: Text)

pub type Revision {
  pub readonly curator: Text,
  original: Frozen<Catalog>,
  pub readonly draft: Frozen<Catalog>,
}

pub fn Revision.new(curator: Str, original: Frozen<Catalog>) -> Revision {
  Revision { curator, original, draft: original }
}

pub fn Revision.after(self, change: Change) -> Revision {
  draft = match change {
    :enter(name, definition) => @draft.value.with_constant(name, definition)
    :remove(name) => @draft.value.without(name)
  }

  Revision { ..self, draft: Frozen.of(draft) }
}

pub fn Revision.preview(self, system: System) -> List<Text> {
  preview.describe(@original.value, @draft.value, system)
}
