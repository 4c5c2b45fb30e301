import json
import ./catalog { Catalog, CatalogFile, Request }

pub const airline_json: [u8] = embed "../demo/catalog.json"

pub fn airline() -> Catalog { catalog.compile(json.decode<CatalogFile>(airline_json)) }

pub fn request(line: Str) -> Request { airline().request(line) else panic("undeclared question") }
