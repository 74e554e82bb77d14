h2 { overflow-wrap: anywhere }
textarea { word-break: break-all }
