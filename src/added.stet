// The reply to a request that adds an account or an item.
import json { Json }
import sql { Row }

pub data Added is Json, Row { id: Int }
