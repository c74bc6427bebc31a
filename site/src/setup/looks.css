.look { display: flex; align-items: center; gap: 0.6rem; }
select { flex: 1; width: 0; }
input[type="color"] { flex: none; }
