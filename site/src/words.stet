// How things are written, on whichever screen they appear.
import messages { translate }
import ../../src/roles { Role }

pub fn role(of: Role) -> Text {
  match of {
    :grower => translate("Grower")
    :storekeeper => translate("Storekeeper")
    :chair => translate("Chair")
  }
}
