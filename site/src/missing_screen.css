.need { display: flex; flex-wrap: wrap; align-items: start; justify-content: space-between; gap: .75rem }
