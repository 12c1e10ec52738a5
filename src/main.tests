// Starts the server for the tests in scenes/, since only this file can name `main`.
import server/scenarios

pub const operator_token = "a-token-that-is-only-for-tests"

// Runs a scene against a new server, whose data folder starts with these files.
pub fn with_data(folder: [(Str, [u8])], scene: fn()) {
  paths = folder.map(((name, _)) => "data/{name}")
  files = List.filled_by(paths.size, n => (paths[n][..], folder[n].1))
  scenarios.run(main, settings: ["OPERATOR_TOKENS=olga:{operator_token}"], files: files, scene)
}

pub fn with_server(scene: fn()) { with_data([], scene) }
