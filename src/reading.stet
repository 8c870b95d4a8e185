// What the gauges send.
import json { Json }
import ./atmosphere { Altitude }

pub data Reading is Json {
  id: Int?,  // The reply repeats it, since datagrams can be lost or reordered.
  refrigerant: Text,
  altitude_ft: Altitude,
}
