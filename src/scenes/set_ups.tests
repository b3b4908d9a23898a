// Where several scenes start from.
import server/scenarios { TestClient }
import ./steps { add_component, hire, log_in, sign_up, submit_app }

pub const version_1 = "main.js=main util.js=util sdk/a.js=a sdk/b.js=b"
pub const own_files: List<Text> = ["main.js", "util.js"]

// Returns Ann and Rae, a reviewer, with the ids of an approved SDK and of Ann's first version.
pub fn set_up_maps() -> (TestClient, TestClient, Text, Text) {
  sdk = add_component(log_in("admin"), "a.js=a b.js=b", "approved")
  (ann, rae) = (sign_up("ann"), hire("rae", :reviewer))
  (ann, rae, sdk, submit_app(ann, version_1))
}

// Returns Ann and Rae, a reviewer, with the ids of Ann's versions 1 to 5.
pub fn set_up_versions() -> (TestClient, TestClient, Map<Int, Text>) {
  (ann, rae) = (sign_up("ann"), hire("rae", :reviewer))
  var ids = Map<Int, Text>()
  for version in 1..=5 {
    ids[version] = submit_app(ann, "main.js=main", version: "{version}")
  }

  (ann, rae, ids)
}
