// The data folders that earlier releases wrote, each in a scene on 1 March 2027. The tests that
// open one say what's in it. Never write a folder again with a later release, but add another.
import server/scenarios { TestClient }
import ../main { play_on }

pub type Folder = [(Str, [u8])]

// Their types are those of saved/0002, 0005, 0006 and 0009.
pub const before_accepting_after_all: Folder = embed "../../test/data_before_accepting_after_all/"
pub const before_watch_list: Folder = embed "../../test/data_before_watch_list/"
pub const before_chasing: Folder = embed "../../test/data_before_chasing/"
pub const with_held_mail: Folder = embed "../../test/data_with_held_mail/"

// Starts today's server on the folder, and runs a scene.
pub fn play_on_data(folder: Folder, scene: fn()) {
  paths = folder.map(((name, _)) => "data/{name}")
  play_on(List.filled_by(folder.size, i => (paths[i][..], folder[i].1)), scene)
}

// Send each mutation through this. Every scene makes up the same idempotency keys, and the folder
// remembers those of the scene that wrote it, so a new call could be taken for a repeat.
pub fn with_new_key(client: TestClient) -> TestClient {
  client.with_header("idempotency-key", "after-the-upgrade-{Random.below(1 << 50)}")
}
