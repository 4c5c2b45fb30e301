import json
import ./catalog { Catalog, CatalogFile }

pub const airline_json: [u8] = embed "../demo/catalog.json"

pub fn airline() -> Catalog { catalog.compile(json.decode<CatalogFile>(airline_json)) }
