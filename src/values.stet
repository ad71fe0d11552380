// Small types that several modules use.
import json { Json }
import sql { Row }

// The reply to a request that adds a row.
pub data Added is Json, Row { id: Int }
