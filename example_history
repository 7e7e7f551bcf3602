rsync -avz -e 'ssh -p 2222' app.tar.gz admin@web1:/srv/incoming/
rsync -avz -e 'ssh -p 2222' app.tar.gz admin@web2:/srv/incoming/
ssh web1 'sudo systemctl restart nginx'
ssh web2 'sudo systemctl restart nginx'
rsync -avz -e 'ssh -p 2222' dump.sql admin@db1:/srv/incoming/
scp "Q3 report.pdf" backup:/archive
scp notes\ 2026.txt laptop:Documents
grep -i error /var/log/syslog | tail -n 20
grep -i 'failed password' /var/log/auth.log | tail -n 50
rsync -avz -e 'ssh -p 2222' app.tar.gz admin@web1:/srv/incoming/
uptime
