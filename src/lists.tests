// A catalog and a synonym list, for tests that don't need a disk.
import ./catalog { Catalog }
import ./names { read_name }
import ./reading { Reading }
import ./synonyms { Synonyms }
import ./vocabulary { Vocabulary }

// Each row is "sku,product,color,size".
pub fn catalog_of(rows: [Text]) -> Text { "sku,product,color,size\n{rows.join("\n")}" }

pub data Lists { catalog: Catalog, synonyms: Synonyms }

pub fn Lists.new(catalog_text: Str, synonym_text: Str) -> Lists {
  list = synonyms.parse(synonym_text)
  Lists { catalog: catalog.parse(catalog_text, list), synonyms: list }
}

pub fn Lists.vocabulary(self) -> Vocabulary {
  Vocabulary { catalog: @catalog, synonyms: @synonyms }
}

pub fn Lists.reading_of(self, path: Str) -> Reading { read_name(@vocabulary(), path) }
